test "the sample has nine actors for twenty-three parts, and is one short" {
  production = revise(sample_play(), [])
  expect (production.play.actors.size, production.play.roles.size) == (9, 23)
  expect production.casting.uncovered().map(part => part.role.name) == ["Butler"]
}
