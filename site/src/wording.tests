import ./rules/scripts { outline_of }

test "a long list is cut short, and says by how much" {
  expect short_listing(["a", "b", "c", "d"]) == "a, b, c and d"
  expect short_listing(["a", "b", "c", "d", "e"]) == "a, b, c and 2 more"
}

test "a section with no title is named by its place" {
  outline = outline_of(["act", "intermission", "act", "  passage", "  scene", "    passage"])
  expect [2, 3, 5, 6].map(id => mention(outline, id))
    == ["the intermission", "Act 2", "Scene 2.1", "a passage of Scene 2.1"]
}
