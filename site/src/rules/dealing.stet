// Deals out every part, even if they clash, so that the actors can play as much of them as
// possible.
//
// This is simulated annealing. It keeps trying an exchange between two actors, and takes one that's
// for the worse less and less often. Its seed is fixed, so that a play always gets the same plan.
import random
import ./casting { Casting, Hand }
import ./company { ActorId }
import ./doubling { Part, can_double }
import ./sharing { Sharing }

// It goes by the work that's been done, and not by turns, so that a large play takes no longer.
pub const usual_effort = 12_000_000
const work_of_a_turn = 20
const rounds = 8

// A small play runs out of new deals long before it has had the usual effort.
const most_turns_for_a_choice = 4000

// The loss that's readily taken as a round starts and ends, in lengths of a usual slot.
const hottest = 1.5
const coolest = 0.15

// `times` remembers how much of each hand can be played.
type Dealer {
  parts: [Part],
  actors: [ActorId],
  sharing: Sharing,
  rng: random.Rng,
  times: Map<Hand, Int?> = Map(),
  turns: Int = 0,
}

// Returns each actor's hand, and never plays less than `start` would. That has to give each
// protected part to an actor who can play it in full.
pub fn deal(
  casting: Casting,
  actors: [ActorId],
  start: [ActorId?],
  effort: Int = usual_effort,
) -> List<Hand> {
  parts = casting.parts[..]
  var dealer = Dealer { parts, actors, sharing: Sharing(casting), rng: random.new(1) }
  var best = List.filled(actors.size, Hand())
  for index, part in parts {
    if part.is_cut() { continue }
    actor = start[index] else actors.first_where(it => part.may_go_to(it)) else continue
    best[actors.find(actor) else panic("they're in the company")].push(index)
  }

  if actors.size < 2 or best.all(hand => hand.is_empty()) { return best }
  choices = best.sum(hand => hand.size) * actors.size
  work = min(effort, choices * most_turns_for_a_choice * work_of_a_turn) / rounds
  for _ in 0..rounds { best = dealer.anneal(best, usual_length(casting), work) }

  best
}

fn usual_length(casting: Casting) -> F64 {
  lengths = casting.order.slots.map(slot => Int(slot.beat.length)).filter(length => length > 0)
  F64(lengths.sorted().get(lengths.size / 2) else 1)
}

fn Dealer.work(self) -> Int { @sharing.work + @turns * work_of_a_turn }

fn Dealer.time_of(edit self, hand: Hand) -> Int? {
  if @times.get(hand) is some(known) { return known }
  time = @sharing.most_time(hand)
  @times[hand] = time
  time
}

// Returns the best deal that it passes.
fn Dealer.anneal(edit self, start: List<Hand>, scale: F64, work: Int) -> List<Hand> {
  var hands = copy start, best = copy start, times = List<Int>(), shortfall = 0
  for hand in hands {
    times.push(@time_of(hand) else panic("the start can be played"))
  }

  began = @work()
  while @work() < began + work {
    @turns += 1
    (from, step) = (@rng.below(hands.size), 1 + @rng.below(hands.size - 1))
    to = (from + step) % hands.size
    (given, taken) = @exchange(hands, from, to) else continue
    (some(given_time), some(taken_time)) = (@time_of(given), @time_of(taken)) else continue

    loss = times[from] + times[to] - given_time - taken_time
    heat = scale * hottest * (coolest / hottest).pow(F64(@work() - began) / F64(work))
    if loss > 0 and @rng.float() >= (-F64(loss) / heat).exp() { continue }

    (hands[from], hands[to], times[from], times[to]) = (given, taken, given_time, taken_time)
    shortfall += loss
    if shortfall < 0 { (best, shortfall) = (copy hands, 0) }
  }

  best
}

// Returns two actors' hands after one has passed on a part, and has perhaps taken one in return.
fn Dealer.exchange(edit self, hands: [Hand], from: Size, to: Size) -> (Hand, Hand)? {
  (giver, taker) = (hands[from], hands[to])
  if giver.is_empty() { return none }

  var moving: Hand = [giver[@rng.below(giver.size)]]
  if not taker.is_empty() and @rng.below(2) == 0 { moving.push(taker[@rng.below(taker.size)]) }
  both = (giver + taker).sorted()
  @add_displaced(edit moving, both)
  if not moving.all(it => @parts[it].may_go_to(@actors[if giver.has(it) { to } else { from }])) {
    return none
  }

  (
    both.filter(it => giver.has(it) != moving.has(it)),
    both.filter(it => giver.has(it) == moving.has(it)),
  )
}

// Protected parts can't give way to each other, so one that's moved sends back those it clashes
// with.
fn Dealer.add_displaced(self, edit moving: Hand, both: [Size]) {
  var next = 0
  while next < moving.size {
    part = @parts[moving[next]]
    next += 1
    if not part.is_protected() { continue }
    for other in both {
      if moving.has(other) or not @parts[other].is_protected() { continue }
      if not can_double(part, @parts[other]) { moving.push(other) }
    }
  }
}
