import ./casting { PinClash }
import ./model
import ./outline { Kind, Place }
import ./play { Cue }
import ./saving
import ./scripts {
  Length, Letter, Sketch, actor_1, actor_2, essential, lines_of, parts_of, play_of, role_a, role_b,
}
import ./write_out { WriteOut }

fn doubled() -> Play { play_of("ab", 1, ["scene 90 +a", "scene 60", "scene 9 +b"]) }

test "cutting the scene that covers a change uncovers a role" {
  expect revise(doubled(), []).casting.played_by == [actor_1, actor_1]
  expect revise(doubled(), [:change_section(2, :is_cut(true))]).casting.played_by == [actor_1, none]
}

test "that cut is refused while both roles are pinned" {
  pinned = revise(doubled(), [:set_pin(role_a, actor_1), :set_pin(role_b, actor_1)]).play
  expect revise(pinned, [:change_section(2, :is_cut(true))]) fails PinClash { .. }
}

test "a pin waits while its role is cut" {
  start = revise(doubled(), [:add_actor("Understudy"), :set_pin(role_b, actor_1)]).play
  cut = revise(start, [:change_section(3, :is_cut(true))])
  expect cut.casting.actor_of(role_b) is none and cut.casting.uncovered().is_empty()
  expect revise(cut.play, [:change_section(3, :is_cut(false))]).casting.actor_of(role_b) == actor_1
}

test "someone who doesn't exit until the act ends can't double a role that's on before then" {
  play = play_of("ab", 1, ["act -a", "  scene 90 +a", "  scene 60", "  scene 9 +b"])
  expect revise(play, []).casting.played_by == [actor_1, none]
}

test "of two castings that cover as much, the last one is kept" {
  play = play_of("ab", 1, ["scene 9 +ab"])
  role = each(role_a, role_b)
  pinned = revise(play, [:set_pin(role, actor_1)]).play
  expect revise(pinned, [:set_pin(role, none)]).casting.actor_of(role) == actor_1
}

test "a role that the search missed doesn't just go to the first actor who could play it" {
  parts = parts_of("abc", ["scene 9 +ab", "scene 100 +a", "scene 70", "scene 9 +c"])
  expect ease_until_settled(parts, [1, 2], [1, 2, none], 30, [1, 2, none]) == [1, 2, 2]
}

test "the tightest change is listed first" {
  lines: List<Text> = ["scene 9 +a", "scene 80", "scene 9 +b", "scene 65", "scene 9 +a"]
  tight = revise(play_of("ab", 1, lines), []).tight_changes()
  expect tight.map(((_, change)) => change.spare()) == [5, 20]
}

test "reopening a play, or pinning what was proposed, moves nobody" (sketches: List<Sketch>) {
  first = revise(play_of("abcde", 3, lines_of(sketches)), [])
  expect Production(first.play) == first

  pinned = revise(first.play, [:set_pin(role_a, first.casting.actor_of(role_a))])
  expect pinned.casting.played_by == first.casting.played_by
}

type Line = Int where 1 <= it <= 9
type Player = Int where actor_1 <= it <= actor_2

type Step =
  | cue(Line, Cue, Letter?, Letter?)
  | time(Line, Length)
  | cut(Line, Bool)
  | move(Line, Line?, Line?)
  | add(Kind, Line?)
  | remove(Line)
  | costume(Letter, Length)
  | pin(Letter, Player?)
  | dismiss(Player)
  | essential(Letter, Bool)
  | write_out(Letter, Line?)
  | restore(Letter, Line?)

fn Step.as_edit(self) -> Edit {
  match self {
    :cue(line, cue, first, second) =>
      :set_cues(line, cue, [first?.name else "", second?.name else ""])
    :time(line, length) => :change_section(line, :length(length.seconds))
    :cut(line, is_cut) => :change_section(line, :is_cut(is_cut))
    :move(line, parent, before) => :move_section(line, Place { parent, before })
    :add(kind, parent) => :add_section(kind, Place { parent })
    :remove(line) => :remove_section(line)
    :costume(letter, length) => :change_role(letter.role(), :change(length.seconds))
    :pin(letter, actor) => :set_pin(letter.role(), actor)
    :dismiss(actor) => :remove_actor(actor)
    :essential(letter, is_essential) => essential(letter.role(), is_essential)
    :write_out(letter, section) => :write_out(WriteOut { role: letter.role(), section })
    :restore(letter, section) => :restore(WriteOut { role: letter.role(), section })
  }
}

const nested: List<Text> = [
  "act +a", "  scene +b", "    passage 60 -a", "    passage 59 +c", "  scene 60",
  "intermission 200", "act", "  scene 60 +d", "  scene 60 +ea",
]

test "after any edits, every actor can get through the evening" (steps: List<Step>) {
  var now = revise(play_of("abcde", 2, nested), [])
  for step in steps {
    now = revise(now.play, [step.as_edit()]) catch _ {
      expect would_break_pins(now.play, step.as_edit())
      continue
    }

    expect_agrees_with_model(now)
  }

  expect saving.read_and_cast(saving.write(now.play)) == now.play
}

fn would_break_pins(take play: Play, change: Edit) -> Bool {
  play.apply(change)
  play.actors.any(actor => not model.can_get_through(play, play.roles_pinned_to(actor.id)))
}

fn expect_agrees_with_model(now: Production) {
  uncovered = now.casting.uncovered().map(part => part.role)
  var listed = uncovered.map(role => role.id)
  for actor in now.play.actors {
    roles = now.casting.parts_for(actor.id).map(part => part.role)
    expect model.can_get_through(now.play, roles)
    expect uncovered.all(role => not model.can_get_through(now.play, roles + [role]))
    kept = roles.filter(role => role.is_essential or now.play.pins.has(role.id))
    expect uncovered.all(
      it => not (it.is_essential and model.can_get_through(now.play, kept + [it]))
    )
    expect roles.all(role => (now.play.pins.get(role.id) else actor.id) == actor.id)
    tight = now.tight_changes().filter(it => it.0 == actor).map(it => it.1.spare())
    expect model.time_to_spare(now.play, roles).map(all => all.filter(it => it < 60).sorted())
      == tight
    listed += roles.map(role => role.id)
  }

  left = now.play.roles.filter(role => model.follow(now.play, role.id).any(stretch => stretch.1))
  expect listed.sorted() == left.map(role => role.id)
  expect uncovered.all(role => not now.play.pins.has(role.id))
  for role in now.play.roles {
    shown =
      now.casting.order.slots.map(slot => (slot.end - slot.start, slot.beat.on_stage.has(role.id)))
    expect shown == model.follow(now.play, role.id)
  }
}
