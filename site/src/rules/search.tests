import random
import ./best_casting { can_lose_less, loss_of }
import ./drawn_plays { draw_essentials, full_size_play }
import ./easing
import ./production { revise }
import ./scripts { Sketch, letters_of, lines_of, nth_role, parts_of }

// Each pair of letters meets in a scene, with plenty of time to change after it.
fn meeting(letters: Str, pairs: [Str]) -> List<Part> {
  var lines = List<Text>()
  for pair in pairs { lines += ["scene 9 +{pair}", "scene 100"] }
  parts_of(letters, lines)
}

test "a casting that still works is left as it is" {
  expect cover(meeting("abc", ["ab", "bc"]), [1, 2, 3], [3, 1, 2]) == [3, 1, 2]
}

test "an earlier casting is given up to cover another role" {
  expect not cover(meeting("abc", ["ab", "bc"]), [1, 2], [1, none, 2]).has(none)
}

test "the smaller role is the one that's left out" {
  parts = parts_of("ab", ["scene 9 +ab", "scene 100 +b"])
  expect cover(parts, [1], [1, none]) == [none, 1]
  expect cover(parts, [], [1, none]) == [none, none]
}

test "a lead isn't left out to cover two walk-ons" {
  parts = parts_of("abc", ["scene 9 +ab", "scene 100 +a", "scene 9 +ac"])
  expect cover(parts, [1], [none, none, none]) == [1, none, none]
}

// Returns the stage time and the number of roles that are covered.
fn coverage(parts: [Part], choices: [ActorId?]) -> (Int, Int) {
  var time = 0
  for index, part in parts {
    if choices[index] is not none { time += part.stage_time() }
  }

  (time, choices.count(actor => actor is not none))
}

type Either = Int where 1 <= it <= 2

fn is_allowed(parts: [Part], choices: [ActorId?]) -> Bool {
  for j, part in parts {
    if not part.is_cut() and part.pin is not none and choices[j] != part.pin { return false }
    actor = choices[j] else continue
    if part.is_cut() or part.role.ruled_out.has(actor) { return false }
    for i in 0..j {
      if choices[i] == actor and not can_double(parts[i], part) { return false }
    }
  }

  true
}

// Tries each of the 243 ways to give five parts to one of two actors or to nobody.
fn allowed_castings(parts: [Part]) -> List<Choices> {
  options: Choices = [none, 1, 2]
  List
    .filled_by(3.pow(5), code => List.filled_by(5, at => options[code / 3.pow(at) % 3]))
    .filter(it => is_allowed(parts, it))
}

test "it covers as much as trying every casting does" (
  sketches: List<Sketch>,
  pin: Either?,
  barred: Either,
  start: [Either?; 5],
) {
  var parts = parts_of("abcde", lines_of(sketches))
  parts[0].pin = pin
  parts[1].role.ruled_out = [barred]

  most = allowed_castings(parts).map(it => coverage(parts, it)).max()
  found = cover(parts, [1, 2], start.map(it => it.map(actor => Int(actor))))
  expect is_allowed(parts, found)
  expect most == coverage(parts, found)
  expect is_best(parts, [1, 2], found)  // This checks the judge of the larger plays below.

  eased = easing.ease(parts, [1, 2], List.filled(5, none), 30, found)
  expect is_allowed(parts, eased)
  expect eased.map(actor => actor is none) == found.map(actor => actor is none)
}

// Returns the essential time that's covered, and the essential roles that are on for no time.
fn essential_coverage(parts: [Part], choices: [ActorId?]) -> (Int, Int) {
  var times = List<Int>()
  for index, part in parts {
    if part.role.is_essential and choices[index] is not none { times.push(part.stage_time()) }
  }

  (times.sum(), times.count(time => time == 0))
}

test "it covers as much essential time as any casting does, and then as much of the rest" (
  sketches: List<Sketch>,
  pin: Either?,
  are_essential: [Bool; 5],
  start: [Either?; 5],
) {
  var parts = parts_of("abcde", lines_of(sketches))
  parts[0].pin = pin
  for index, is_essential in are_essential { parts[index].role.is_essential = is_essential }

  most =
    allowed_castings(parts).map(it => (essential_coverage(parts, it), coverage(parts, it))).max()
  found = cover(parts, [1, 2], start.map(it => it.map(actor => Int(actor))))
  expect is_allowed(parts, found)
  expect most == (essential_coverage(parts, found), coverage(parts, found))
}

// The judge has to match the casting too, so it can't pass by finding nothing at all.
fn is_best(parts: [Part], actors: [ActorId], choices: [ActorId?]) -> Bool {
  (essential, time, count) = loss_of(parts, choices)
  can_lose_less(parts, actors, (essential, time, count + 1))
    and not can_lose_less(parts, actors, (essential, time, count))
}

fn is_cast_best(seed: Int) -> Bool {
  now = revise(full_size_play(u64(seed)), []) catch _ { panic("no actor has two pins") }
  is_best(now.casting.parts, now.play.actors.map(actor => actor.id), now.casting.played_by)
}

const plays_drawn = 140

test "twenty-three parts for nine actors are covered as well as they could be" {
  set_time_limit(2m)
  missed = List.filled_by(plays_drawn, seed => Int(seed)).filter(seed => not is_cast_best(seed))
  expect missed == []
}

// A weaker search gets these wrong, though a different one might too. To tell which you have, set
// `plays_drawn` to 10,000 and run the test above with --optimized. This search misses 2 of those.
test "so are the plays that need every stage of the search, and all of its steps" {
  set_time_limit(2m)
  need_steps = [397, 859, 1219, 1577, 2157, 3870, 4789, 5133, 6489]
  need_trades = [187, 316, 453, 742, 1379, 1681, 1987, 3882, 5333, 7860, 9593]
  need_reworking = [6076]
  expect is_cast_best(each(need_steps[..] + need_trades + need_reworking))
}

// Of the first 10,000 of these, the search runs out of steps short of the best on 13, and on none
// of those is the time that it misses essential.
test "with essential roles, it covers all of their time that it could, and seldom misses any other" {
  set_time_limit(2m)
  var missed = List<Int>()
  for seed in 0..plays_drawn {
    now = revise(full_size_play(u64(seed)), draw_essentials(u64(seed)))
    (casting, actors) = (now.casting, now.play.actors.map(actor => actor.id))
    (essential, _, _) = loss_of(casting.parts, casting.played_by)
    expect not can_lose_less(casting.parts, actors, (essential - 1, Int.max_value(), 0))
    if not is_best(casting.parts, actors, casting.played_by) { missed.push(seed) }
  }

  expect missed == [113]
}

test "a search that's cut short still ends in a casting that no two actors can better" {
  // Twenty-six roles of different sizes, which meet at random.
  var rng = random.new(1), lines = List<Text>()
  for _ in 0..60 {
    letters = letters_of(List.filled_by(4, _ => nth_role(rng.below(26))))
    lines += ["scene {1 + rng.below(300)} +{letters}", "scene 100"]
  }

  parts = parts_of("abcdefghijklmnopqrstuvwxyz", lines)
  found = cover(parts, [1, 2, 3, 4, 5], List.filled(26, none))
  expect is_allowed(parts, found) and found.has(none)

  var theirs = List<Part>(), chosen = Choices()
  for index, actor in found {
    if actor is some(3..=5) { continue }
    theirs.push(parts[index])
    chosen.push(actor)
  }

  afresh = cover(theirs, [1, 2], List.filled(theirs.size, none))
  expect coverage(theirs, chosen) == coverage(theirs, afresh)
}
