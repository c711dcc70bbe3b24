import ./scripts { outline_of, parts_of, role_a, role_b, role_of, roles }

// a and b meet, c can double either of them, and d is cut.
fn cast(pinned: [(Str, ActorId)], actors: [ActorId], choices: [ActorId?]) -> Casting {
  order = RunningOrder.of(outline_of(["scene 9 +ab", "scene 60", "scene 9 +c", "scene 9 +cd cut"]))
  pins = Map.of(pinned, ((letter, actor)) => (roles(letter)[0], actor))
  Casting(order, roles("abcd").map(role_of), pins, actors, choices)
}

test "a proposal that keeps the rules is followed" {
  expect cast([], [1, 2, 3], [2, 1, 3, none]).played_by == [2, 1, 3, none]
}

test "a proposal can't put an actor in two places, cast a stranger or cast a role that's cut" {
  expect cast([], [1, 2], [1, 1, 7, 1]).played_by == [1, 2, 1, none]
}

test "a pin wins over the proposal, even if another role goes uncovered" {
  casting = cast([("b", 1)], [1], [1, none, 1, none])
  expect casting.parts_for(1).map(part => part.role.name) == ["b", "c"]
  expect casting.uncovered().map(part => part.role.name) == ["a"]
}

test "pins that clash are refused, unless one of the roles is cut" {
  expect cast([("a", 1), ("b", 1)], [1, 2], []) fails PinClash { .. }
  expect cast([("c", 2), ("d", 2)], [1, 2], []).played_by == [1, 2, 2, none]
}

test "of two older pins that clash, it's the smaller role's that is offered up" {
  parts = parts_of("ab", ["scene 9 +ab", "scene 100 +b"]).map(part => Part { ..part, pin: 1 })
  pins = Map.of(parts, part => (part.role.id, 1))
  first = each(0, 1)
  expect PinClash { first: parts[first], second: parts[1 - first] }.role_to_unpin(pins).name == "a"
}

test "a proposal can't leave out an essential role for another, unless that one is pinned" {
  order = RunningOrder.of(outline_of(["scene 9 +ab", "scene 100 +a"]))
  both = [role_of(role_a), Role { ..role_of(role_b), is_essential: true }]
  expect Casting(order, both, Map(), [1], [1, none]).played_by == [none, 1]
  expect Casting(order, both, Map.of([role_a], role => (role, 1)), [1], [none, 1]).played_by
    == [1, none]
}
