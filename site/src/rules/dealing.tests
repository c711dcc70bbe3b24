import ./drawn_plays { crowded_production }
import ./production { Production }

fn actors_of(now: Production) -> List<ActorId> { now.play.actors.map(actor => actor.id) }

// Returns the time that's played, once it has checked that the deal keeps the rules.
fn time_dealt(now: Production, effort: Int = usual_effort) -> Int {
  hands = deal(now.casting, actors_of(now), now.casting.played_by, effort)
  var sharing = Sharing(now.casting), time = 0
  for index, hand in hands {
    expect hand.all(part => is_allowed(now.casting.parts[part], now.play.actors[index].id))
    time += sharing.most_time(hand) else panic("its protected parts clash")
  }

  dealt = hands.flat_map(hand => hand)
  expect Set.of(dealt).size == dealt.size
  for index, actor in now.casting.played_by { expect actor is none or dealt.has(index) }

  time
}

fn is_allowed(part: Part, actor: ActorId) -> Bool {
  part.pin == actor or (part.pin is none and not part.role.ruled_out.has(actor))
}

// Tries every hand for each actor in turn. A set of parts has a bit for each position, and `most`
// has the most that the actors so far can play if they're dealt just that set.
fn most_possible(now: Production) -> Int? {
  parts = now.casting.parts[..]
  everything: Hand = List.filled_by(parts.size, at => Size(at))
  hands = List.filled_by(1 << parts.size, bits => everything.filter(at => (bits & (1 << at)) != 0))
  var sharing = Sharing(now.casting), times = List<Int?>()
  for hand in hands { times.push(sharing.most_time(hand)) }

  var most = List.filled_by(hands.size, bits => if bits == 0 { some(0) } else { none })
  for actor in actors_of(now) {
    before = copy most
    for bits, hand in hands {
      if not hand.all(part => is_allowed(parts[part], actor)) { continue }
      time = times[bits] else continue
      for others in subsets_of((hands.size - 1) & ~bits) {
        total = time + (before[others] else continue)
        if total > (most[bits | others] else -1) { most[bits | others] = total }
      }
    }
  }

  needed = everything.filter(at => parts[at].is_protected()).sum(at => 1 << at)
  List
    .filled_by(hands.size, bits => if (bits & needed) == needed { most[bits] } else { none })
    .filter_map(it => it)
    .max()
}

fn subsets_of(bits: Int) -> List<Int> {
  var found: List<Int> = [bits]
  while found[found.size - 1] != 0 { found.push((found[found.size - 1] - 1) & bits) }

  found
}

fn can_start(now: Production) -> Bool {
  now.casting.uncovered().all(part => not part.role.is_essential)
}

test "with ten roles in sixty sections, no deal plays more" {
  set_time_limit(2m)
  now = crowded_production(u64(each(0..20)), role_count: 10)
  if can_start(now) { expect time_dealt(now) == most_possible(now) }
}

test "however short the search, it plays all that the start did" (seed: u64) {
  set_time_limit(2m)
  now = crowded_production(seed, role_count: 10)
  if not can_start(now) { return }
  covered = now.play.actors.flat_map(actor => now.casting.parts_for(actor.id))
  expect time_dealt(now, effort: 5000) >= covered.sum(part => part.stage_time())
}
