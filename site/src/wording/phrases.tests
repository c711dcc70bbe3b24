test "a long list is cut short, and says by how much" {
  expect short_listing(["a", "b", "c", "d"]) == "a, b, c and d"
  expect short_listing(["a", "b", "c", "d", "e"]) == "a, b, c and 2 more"
}
