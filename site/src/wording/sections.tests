import ../rules/scripts { outline_of }

test "a section with no title is named by its place" {
  outline = outline_of(["act", "intermission", "act", "  passage", "  scene", "    passage"])
  expect [2, 3, 5, 6].map(id => mention(outline, id))
    == ["the intermission", "Act 2", "Scene 2.1", "Passage 1 of Scene 2.1"]
}

test "passages are counted within their parent, even those that are cut or have a title" {
  var outline = outline_of([
    "act", "  passage", "  scene", "    passage cut", "    passage", "    passage", "  passage",
  ])
  outline.sections[4].title = "Duel"
  expect [2, 4, 5, 6, 7].map(id => mention(outline, id)) == [
    "Passage 1 of Act 1",
    "Passage 1 of Scene 1.1",
    "“Duel”",
    "Passage 3 of Scene 1.1",
    "Passage 2 of Act 1",
  ]
}
