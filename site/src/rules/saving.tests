import ./production { revise }
import ./scripts { play_of }

fn saved() -> Play {
  revise(play_of("ab", 2, ["act", "  scene 9 +ab"]), [:set_pin(97, 202)]).play
}

fn is_refused(damage: fn(edit Play)) -> Bool {
  var play = saved()
  damage(edit play)
  read(write(play)) is none
}

test "a play reads back with its pins and its casting" { expect read(write(saved())) == saved() }

test "other text isn't taken for an empty play" {
  expect read(each("", "hello", `{}`, "[]", `{"title":"Shopping"}`)) is none
}

test "a damaged play is refused" {
  expect is_refused(play => play.outline.sections[0].parent = 2)
  expect is_refused(play => play.outline.sections[1].id = 1)
  expect is_refused(play => play.outline.sections[1].exits = [5])
  expect is_refused(play => play.next_id = 202)
  expect is_refused(play => play.roles[1].name = "A")
  expect is_refused(play => play.pins[98] = 7)
  expect is_refused(play => play.pins[98] = 202)
}
