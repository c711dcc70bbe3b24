import ./scripts { Sketch, lines_of, parts_of }

fn verdict_after(seconds_off: Int) -> Verdict {
  parts = parts_of("ab", ["scene 100 +a", "scene {seconds_off}", "scene 100 +b"])
  verdict(parts[0], parts[1], 30)
}

test "a change needs all of its time, and is tight until it has the margin too" {
  expect [0, 59, 60, 89, 90].map(verdict_after) == [:too_quick, :too_quick, :tight, :tight, :easy]
}

test "the time that's needed is that of the role being changed into" {
  var parts = parts_of("ab", ["scene 100 +a", "scene 60", "scene 100 +b"])
  parts[0].role.change = 600
  expect can_double(parts[0], parts[1]) and can_double(parts[1], parts[0])
  parts[1].role.change = 61
  expect not can_double(parts[0], parts[1]) and not can_double(parts[1], parts[0])
}

test "the change back counts too" {
  parts = parts_of("ab", ["scene 9 +a", "intermission 900", "scene 9 +b", "scene 20", "scene 9 +a"])
  change = tightest_change(parts[0], parts[1]) else panic("there are two changes")
  expect (change.from.name, change.into.name, change.time_off(), change.spare())
    == ("b", "a", 20, -40)
}

test "two roles that meet for no time at all, and need no costume, are still together" {
  var parts = parts_of("ab", ["scene 9 +a", "scene 0 +ab"])
  for edit part in parts { part.role.change = 0 }
  expect not can_double(parts[0], parts[1])
  expect first_meeting(parts[0], parts[1]) == 1
}

test "coming back in the same role isn't a change" {
  expect changes(parts_of("a", ["scene 9 +a", "scene 1", "scene 9 +a"])).is_empty()
}

test "the verdict that's shown agrees with the rule that casts" (
  sketches: List<Sketch>,
  is_quick: Bool,
) {
  var parts = parts_of("ab", lines_of(sketches))
  if is_quick { parts[0].role.change = 0 }
  expect can_double(parts[0], parts[1]) == (verdict(parts[0], parts[1], 30) is :easy | :tight)
}
