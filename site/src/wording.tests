import ./rules/outline { Place }
import ./rules/scripts { outline_of, play_of }

test "a long list is cut short, and says by how much" {
  expect short_listing(["a", "b", "c", "d"]) == "a, b, c and d"
  expect short_listing(["a", "b", "c", "d", "e"]) == "a, b, c and 2 more"
}

test "a section with no title is named by its place" {
  outline = outline_of(["act", "intermission", "act", "  passage", "  scene", "    passage"])
  expect [2, 3, 5, 6].map(id => mention(outline, id))
    == ["the intermission", "Act 2", "Scene 2.1", "Passage 1 of Scene 2.1"]
}

test "passages are counted within their parent, even those that are cut or have a title" {
  var outline = outline_of([
    "act", "  passage", "  scene", "    passage cut", "    passage", "    passage", "  passage",
  ])
  outline.sections[4].title = "Duel"
  expect [2, 4, 5, 6, 7].map(id => mention(outline, id)) == [
    "Passage 1 of Act 1",
    "Passage 1 of Scene 1.1",
    "“Duel”",
    "Passage 3 of Scene 1.1",
    "Passage 2 of Act 1",
  ]
}

test "a notice says which edit wasn't made" {
  play = play_of("abc", 1, ["scene 9 +ab -a", "intermission 60"])
  cases: List<(Edit, Text)> = [
    (:add_section(:passage, Place { parent: 1 }), "The passage wasn't added."),
    (:change_section(2, :is_cut(false)), "The intermission wasn't restored."),
    (:move_section(1, Place {}), "Scene 1 wasn't moved."),
    (:remove_section(2), "The intermission wasn't deleted."),
    (:set_cues(1, :exit, []), "a wasn't removed from the exits of Scene 1."),
    (
      :set_cues(1, :entrance, ["A", "c", "Cy"]),
      "c and Cy weren't added to, and b wasn't removed from the entrances of Scene 1.",
    ),
    (:change_role(98, :change(90)), "The costume change for b wasn't set to 1:30."),
    (:restore(WriteOut { role: 97 }), "a wasn't restored to the whole play."),
  ]

  for (change, notice) in cases { expect not_done(play, [change]) == notice }
}
