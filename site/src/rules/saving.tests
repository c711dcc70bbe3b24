import ./outline { Place, Section }
import ./play { Edit }
import ./production { revise }
import ./scripts { actor_1, actor_2, play_of, role_a, role_b, unknown_id }

fn saved() -> Play {
  revise(play_of("ab", 2, ["act", "  scene 9 +ab"]), [:set_pin(role_a, actor_2)]).play
}

fn is_refused(damage: fn(edit Play)) -> Bool {
  var play = saved()
  damage(edit play)
  read_and_cast(write(play)) is none
}

test "a play reads back with its pins and its casting" {
  expect read_and_cast(write(saved())) == saved()
}

test "other text isn't taken for an empty play" {
  expect read_and_cast(each("", "hello", `{}`, "[]", `{"title":"Shopping"}`)) is none
}

test "a damaged play is refused" {
  expect is_refused(play => play.outline.sections[0].parent = 2)
  expect is_refused(play => play.outline.sections[1].id = 1)
  expect is_refused(play => play.outline.sections[1].exits = [unknown_id])
  expect is_refused(play => play.outline.sections[1].enters = [unknown_id])
  expect is_refused(play => play.outline.sections[1].id = role_a)
  expect is_refused(play => play.actors[0].id = actor_2)
  expect is_refused(play => play.actors[0].name = " ")
  expect is_refused(play => play.actors[0].name = "actor 2")
  expect is_refused(play => play.pins[unknown_id] = actor_1)
  expect is_refused(play => play.next_id = actor_2)
  expect is_refused(play => play.roles[1].name = "A")
  expect is_refused(play => play.pins[role_b] = unknown_id)
  expect is_refused(play => play.pins[role_b] = actor_2)
}

// A save that's refused is replaced by the sample, so the director would lose the play.
test "no name that an edit is given makes the play unreadable" (first: Text, second: Text) {
  var play = saved()
  for name in [first, second, "", " ", "\u{a0}", "\u{200d}", "B", " actor 2 "] {
    edits: List<Edit> = [
      :change_role(role_a, :name(name)),
      :rename_actor(actor_1, name),
      :add_role(name),
      :add_actor(name),
      :set_cues(1, :exit, [name]),
      :set_title(name),
    ]
    for change in edits {
      play = revise(play, [change]).play
      expect read_and_cast(write(play)) == play
    }
  }
}

type Headroom = Int where 0 <= it <= 4
type Addition = scene | role | actor | cue

test "a play that opens takes any additions and opens again, however high its ids are" (
  headroom: Headroom,
  has_high_id: Bool,
  additions: List<Addition>,
) {
  set_time_limit(2m)
  var file = Play { ..saved(), next_id: Int.max_value() - headroom }
  if has_high_id { file.outline.sections[1].id = file.next_id - 1 }

  var play = read_and_cast(write(file)) else panic("it isn't damaged")
  for count, addition in additions {
    change: Edit = match addition {
      :scene => :add_section(:scene, Place {})
      :role => :add_role("New {count}")
      :actor => :add_actor("New {count}")
      :cue => :set_cues(1, :exit, ["New {count}"])
    }

    play = revise(play, [change]).play
    expect read_and_cast(write(play)) == play
  }

  expect play.outline.sections.size + play.roles.size + play.actors.size == 6 + additions.size
}

test "a file's cues keep each role just once, in the order of their first mention" (
  enters: List<Bool>,
  exits: List<Bool>,
) {
  var file = saved()
  file.outline.sections[1].enters = enters.map(is_b => if is_b { role_b } else { role_a })
  file.outline.sections[1].exits = exits.map(is_b => if is_b { role_b } else { role_a })
  (listed, opened) = (file.outline.sections[1], read_and_cast(write(file)) else panic("it opens"))
  expect opened.outline.sections[1] == Section {
    ..listed,
    enters: Set.of(listed.enters).keys(),
    exits: Set.of(listed.exits).keys(),
  }
}
