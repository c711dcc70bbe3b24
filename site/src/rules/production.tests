import ./casting { PinClash }
import ./scripts { Sketch, lines_of, play_of }

const role_a = 97
const role_b = 98

fn doubled() -> Play { play_of("ab", 1, ["scene 90 +a", "scene 60", "scene 9 +b"]) }

test "cutting the scene that covers a change uncovers a role" {
  expect revise(doubled(), []).casting.played_by == [201, 201]
  expect revise(doubled(), [:change_section(2, :is_cut(true))]).casting.played_by == [201, none]
}

test "that cut is refused while both roles are pinned" {
  pinned = revise(doubled(), [:set_pin(role_a, 201), :set_pin(role_b, 201)]).play
  expect revise(pinned, [:change_section(2, :is_cut(true))]) fails PinClash { .. }
}

test "a pin waits while its role is cut" {
  start = revise(doubled(), [:add_actor("Understudy"), :set_pin(role_b, 201)]).play
  cut = revise(start, [:change_section(3, :is_cut(true))])
  expect cut.casting.actor_of(role_b) is none and cut.casting.uncovered().is_empty()
  expect revise(cut.play, [:change_section(3, :is_cut(false))]).casting.actor_of(role_b) == 201
}

test "reopening a play, or pinning what was proposed, moves nobody" (sketches: List<Sketch>) {
  first = revise(play_of("abcde", 3, lines_of(sketches)), [])
  expect Production(first.play) == first

  pinned = revise(first.play, [:set_pin(role_a, first.casting.actor_of(role_a))])
  expect pinned.casting.played_by == first.casting.played_by
}
