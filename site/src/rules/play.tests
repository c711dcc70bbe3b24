import ./scripts { play_of }

const role_a = 97

test "a cue finds a role however its name is typed, and adds one that's new" {
  var play = play_of("a", 0, ["scene 9"])
  play.apply(:set_cues(1, :entrance, [" A ", "Émile", "ÉMILE", " "]))
  expect play.roles.map(role => role.name) == ["a", "Émile"]
  expect play.outline.sections[0].enters == [role_a, 300]
}

test "two roles can't have one name, and nor can two actors" {
  var play = play_of("ab", 2, [])
  play.apply(:change_role(role_a, :name("B")))
  play.apply(:rename_actor(201, "actor 2"))
  play.apply(:add_actor("Actor 1"))
  expect play == play_of("ab", 2, [])
}

test "a role that's removed loses its cues" {
  var play = play_of("ab", 1, ["scene 9 +ab -a"])
  play.apply(:remove_role(role_a))
  expect play == play_of("b", 1, ["scene 9 +b"])
}

test "neither end of a pin can be removed" {
  var play = play_of("a", 1, [])
  play.apply(:set_pin(role_a, 201))
  play.apply(:remove_role(role_a))
  play.apply(:remove_actor(201))
  expect (play.roles.size, play.actors.size, play.pins.get(role_a)) == (1, 1, 201)
}

test "a pin needs a role and an actor that are in the play" {
  var play = play_of("a", 1, [])
  play.apply(:set_pin(role_a, 202))
  play.apply(:set_pin(98, 201))
  expect play.pins.size == 0
}

test "an actor who's removed is no longer ruled out of anything" {
  var play = play_of("a", 2, [])
  play.apply(:change_role(role_a, :is_ruled_out(202, true)))
  play.apply(:remove_actor(202))
  expect play == play_of("a", 1, [])
}
