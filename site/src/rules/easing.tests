import ./scripts { parts_of }

test "a role is handed on to spare someone a tight change, unless it's pinned" {
  var parts = parts_of("abc", ["scene 9 +ab", "scene 100 +a", "scene 70", "scene 9 +c"])
  expect ease(parts, [1, 2], [1, 2, 1], 30, [1, 2, 1]) == [1, 2, 2]

  parts[0].pin = 1
  parts[2].pin = 1
  expect ease(parts, [1, 2], [1, 2, 1], 30, [1, 2, 1]) == [1, 2, 1]
}

test "work is shared out, but a role that someone already has isn't taken away for that" {
  parts = parts_of("abc", ["scene 9 +ab", "scene 500 +a", "scene 200", "scene 9 +c"])
  expect ease(parts, [1, 2], [1, 2, none], 30, [1, 2, 1]) == [1, 2, 2]
  expect ease(parts, [1, 2], [1, 2, 1], 30, [1, 2, 1]) == [1, 2, 1]
}

test "an actor who has nothing to do is given a role" {
  parts = parts_of("ab", ["scene 9 +a", "scene 200", "scene 9 +b"])
  eased = ease(parts, [1, 2], [1, 1], 30, [1, 1])
  expect eased.has(1) and eased.has(2)
}
