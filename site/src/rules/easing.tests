import random
import ./doubling { changes }
import ./drawn_plays { draw_edit, full_size_play }
import ./fewest_moves { expect_moves_fewest }
import ./play { Edit, Play }
import ./production { revise }
import ./scripts { nth_actor, nth_role, parts_of, ruled_out }

test "a role is handed on to spare someone a tight change, unless it's pinned" {
  var parts = parts_of("abc", ["scene 9 +ab", "scene 100 +a", "scene 70", "scene 9 +c"])
  expect ease(parts, [1, 2], [1, 2, 1], 30, [1, 2, 1]) == [1, 2, 2]

  parts[0].pin = 1
  parts[2].pin = 1
  expect ease(parts, [1, 2], [1, 2, 1], 30, [1, 2, 1]) == [1, 2, 1]
}

test "work is shared out, but a role that someone already has isn't taken away for that" {
  parts = parts_of("abc", ["scene 9 +ab", "scene 500 +a", "scene 200", "scene 9 +c"])
  expect ease(parts, [1, 2], [1, 2, none], 30, [1, 2, 1]) == [1, 2, 2]
  expect ease(parts, [1, 2], [1, 2, 1], 30, [1, 2, 1]) == [1, 2, 1]
}

test "an actor who has nothing to do is given a role" {
  parts = parts_of("ab", ["scene 9 +a", "scene 200", "scene 9 +b"])
  eased = ease(parts, [1, 2], [1, 1], 30, [1, 1])
  expect eased.has(1) and eased.has(2)
}

test "giving everyone a role comes before sparing anyone a tight change" {
  expect Strain { tight_changes: 9 } < Strain { idle_actors: 1 }
}

const nine_actors = List.filled_by(9, at => nth_actor(at))

// The preferences of README.md in their order, or none if the casting can't be played.
fn demerits(parts: [Part], choices: [ActorId?], proposed: [ActorId?], margin: Int) -> [Int; 4]? {
  var total = [0; 4]
  for actor in nine_actors {
    var held = List<Part>()
    for index, part in parts {
      if choices[index] != actor { continue }
      if part.pin != actor and (part.pin is not none or part.role.ruled_out.has(actor)) {
        return none
      }

      if held.any(other => not can_double(part, other)) { return none }
      total[2] += Int((proposed[index] else actor) != actor)
      held.push(part)
    }

    total[0] += Int(held.is_empty())
    total[1] += changes(held).count(it => it.spare() < margin)
    total[3] += held.sum(part => part.stage_time()).pow(2)
  }

  total
}

test "at the brief's size, no hand-over or exchange would suit the preferences better" {
  set_time_limit(2m)
  seed = u64(each(0..30))
  var rng = random.new(seed), play = revise(full_size_play(seed), []).play
  for change in [Edit.set_margin(240), draw_edit(edit rng, play), :forget_proposal] {
    play = expect_best_nearby(play, change)
  }
}

// The search misses a role here, which the rules cast once easing has freed an actor for it.
test "nor would one after a role has been cast late" {
  var rng = random.new(4513), play = full_size_play(4513)
  for _ in 0..60 {
    play.apply(ruled_out(nth_role(rng.below(23)), nth_actor(rng.below(9))))
  }

  before = revise(play, []).play
  expect_moves_fewest(before, expect_best_nearby(before, draw_edit(edit rng, before)))
}

// Makes the edit, tries handing on each role and exchanging each two, and returns the play.
fn expect_best_nearby(before: Play, change: Edit) -> Play {
  after = revise(before, [change]) catch _ { panic("no actor has two pins") }
  (casting, margin) = (after.casting, after.play.margin)
  chosen = casting.played_by
  proposed = before.roles.map(it => if change == :forget_proposal {
    none
  } else {
    before.proposal.get(it.id)
  })

  least = demerits(casting.parts, chosen, proposed, margin) else panic("it can be played")
  expect least[1] == after.tight_changes().size

  var rivals = List<Choices>()
  for index, choice in chosen {
    if choice is none { continue }
    for actor in nine_actors {
      rivals.push(chosen[..index] + [some(actor)] + chosen[index + 1..])
    }

    for other in 0..index {
      var exchanged = copy chosen
      exchanged.swap(index, other)
      if chosen[other] is not none { rivals.push(exchanged) }
    }
  }

  expect rivals.filter_map(rival => demerits(casting.parts, rival, proposed, margin)).min() == least
  after.play
}

test "after an edit, no other way of dealing out the same hands leaves more roles in place" {
  set_time_limit(3m)
  seed = u64(each(0..30))
  var rng = random.new(seed), play = revise(full_size_play(seed), []).play
  for _ in 0..5 {
    after = revise(play, [draw_edit(edit rng, play)]).play
    expect_moves_fewest(play, after)
    play = after
  }
}
