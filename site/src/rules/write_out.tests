import random
import ./drawn_plays { draw_write_out, nested_production }
import ./model
import ./outline { Place }
import ./play { Play }
import ./saving
import ./scripts { letters_of, play_of, role_a, role_b, unknown_id }

fn two_scenes(write_outs: List<WriteOut>) -> Play {
  lines: List<Text> = ["scene 9 +ab", "  passage 9", "  passage 9", "scene 9 +ab"]
  Play { ..play_of("ab", 1, lines), write_outs }
}

fn who_is_on(play: Play) -> List<Text> {
  play.running_order().slots.map(slot => letters_of(slot.beat.on_stage))
}

test "a role is out of a section with all that's in it, or of the whole play" {
  expect who_is_on(two_scenes([WriteOut { role: role_a, section: 2 }])) == ["ab", "b", "ab", "ab"]
  expect who_is_on(two_scenes([WriteOut { role: role_a, section: 1 }])) == ["b", "b", "b", "ab"]
  expect who_is_on(two_scenes([WriteOut { role: role_b }])) == ["a", "a", "a", "a"]
}

test "restoring a scene leaves a write-out that's inside it" {
  var play = two_scenes([WriteOut { role: role_a, section: 2 }])
  play.apply(:write_out(WriteOut { role: role_a, section: 1 }))
  play.apply(:restore(WriteOut { role: role_a, section: 1 }))
  expect who_is_on(play) == ["ab", "b", "ab", "ab"]
}

test "a write-out moves with its section, and goes with its section or its role" {
  (in_passage, in_play) = (WriteOut { role: role_a, section: 2 }, WriteOut { role: role_b })
  var play = two_scenes([in_passage])
  play.apply(:move_section(2, Place { parent: 4 }))
  expect who_is_on(play) == ["ab", "ab", "ab", "b"]

  play.apply(:write_out(in_play))
  play.apply(:remove_section(4))
  expect play.write_outs == [in_play]
  play.apply(:remove_role(role_b))
  expect play.write_outs == []
}

test "a write-out is kept once, and only if what it names is in the play" {
  known = WriteOut { role: role_a, section: 2 }
  stray = each(WriteOut { role: unknown_id }, WriteOut { role: role_a, section: 9 })
  var play = two_scenes([known])
  play.apply(:write_out(known))
  play.apply(:write_out(stray))
  expect play.write_outs == [known]

  expect saving.read_as_saved(saving.write(two_scenes([known, known]))) == play
  expect saving.read_as_saved(saving.write(two_scenes([stray]))) is none
}

test "they're listed as the sections play, after those of the whole play" {
  var play = two_scenes([])
  play.apply(:move_section(4, Place { before: 1 }))
  listed = [
    (role_b, none),
    (role_b, some(4)),
    (role_a, some(1)),
    (role_b, some(1)),
    (role_a, some(2)),
  ].map(((role, section)) => WriteOut { role, section })
  expect play.in_running_order(listed.reversed()) == listed
}

test "in a drawn script it takes what the model says, and restoring gives that back" (seed: u64) {
  before = nested_production(seed).play
  var rng = random.new(seed ^ 1), play = copy before
  added = draw_write_out(edit rng, play)
  play.apply(:write_out(added))
  for role in play.roles {
    expect play.running_order().slots.map(it => (it.end - it.start, it.beat.on_stage.has(role.id)))
      == model.follow(play, role.id)
  }

  if not before.write_outs.has(added) { play.apply(:restore(added)) }
  expect play == before
}
