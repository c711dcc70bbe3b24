// Act 1 has scenes 2 and 4, and scene 2 has passage 3. Act 5 is empty.
fn two_acts() -> Outline {
  Outline {
    sections: [
      Section { id: 1, kind: :act, title: "" },
      Section { id: 2, kind: :scene, title: "", parent: 1, is_cut: true },
      Section { id: 3, kind: :passage, title: "", parent: 2 },
      Section { id: 4, kind: :scene, title: "", parent: 1 },
      Section { id: 5, kind: :act, title: "" },
    ],
  }
}

fn shape(outline: Outline, parent: SectionId? = none) -> Text {
  outline.children(parent)
    .map(section => {
      inside = shape(outline, section.id)
      if inside.is_empty() { "{section.id}" } else { "{section.id}({inside})" }
    })
    .join(" ")
}

test "a scene takes its passages with it" {
  var outline = two_acts()
  outline.move(2, Place { parent: 5 })
  expect shape(outline) == "1(4) 5(2(3))"
  outline.move(4, Place { parent: 5, before: 2 })
  expect shape(outline) == "1 5(4 2(3))"
}

test "an act can't go in a scene, and a passage can't stand alone" {
  var outline = two_acts()
  outline.move(1, Place { parent: 2 })
  outline.move(3, Place {})
  outline.move(4, Place { parent: 99 })
  expect outline == two_acts()
}

test "removing an act removes all that's in it" {
  var outline = two_acts()
  outline.remove(1)
  expect outline.sections.map(section => section.id) == [5]
}

test "a cut reaches down, and not up or across" {
  expect [1, 2, 3, 4, 5].filter(id => two_acts().is_left_out(id)) == [2, 3]
}

test "a path runs from the top of the outline down to its section" {
  expect two_acts().path_to(3) == [1, 2, 3] and two_acts().path_to(5) == [5]
}

test "a new section goes in the selected one, or as soon after it as it can" {
  outline = two_acts()
  expect outline.place_for(:passage, 2) == Place { parent: 2 }
  expect outline.place_for(:scene, 3) == Place { parent: 1, before: 4 }
  expect outline.place_for(:act, 3) == Place { before: 5 }
  expect outline.place_for(:scene, none) == Place {}
  expect outline.place_for(:passage, none) is none
}

test "a section steps through every place that takes it" {
  outline = two_acts()
  (act, scene, passage) = (outline.sections[0], outline.sections[3], outline.sections[2])
  expect outline.next_place(act, false) is none and outline.next_place(act, true) == Place {}
  expect outline.next_place(scene, false) == Place { parent: 1, before: 2 }
  expect outline.next_place(scene, true) == Place { before: 5 }
  expect outline.next_place(passage, true) == Place { parent: 1, before: 4 }
}

type SmallId = Int where 0 <= it <= 5

test "no move loses a section or hides one" (moves: List<(SmallId, SmallId?, SmallId?)>) {
  var outline = two_acts()
  for (id, parent, before) in moves { outline.move(id, Place { parent, before }) }

  expect outline.is_well_nested() and outline.sections.size == 5
  expect [1, 2, 3, 4, 5].all(id => shape(outline).contains("{id}"))
}
