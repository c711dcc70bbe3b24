// An exact answer to whether a casting could cover more, which shares no code with the search. It
// has no limit on its steps, and deals out a whole hand to one actor at a time.
import ./company { ActorId }
import ./doubling { Part, can_double }

// The essential stage time that's left out, then all of the time, and then the number of roles.
// Less is better.
pub type Loss = (Int, Int, Int)

fn essential_time(part: Part) -> Int {
  if part.role.is_essential { part.stage_time() } else { 0 }
}

pub fn loss_of(parts: [Part], choices: [ActorId?]) -> Loss {
  var essential = 0, time = 0, count = 0
  for index, part in parts {
    if choices[index] is not none or part.is_cut() { continue }
    essential += essential_time(part)
    (time, count) = (time + part.stage_time(), count + 1)
  }

  (essential, time, count)
}

// A set of parts, with a bit for each position.
type Bits = Int

// `refuted` has the largest loss that some parts and actors are known not to get under.
type Dealer {
  times: List<Int>,
  essential_times: List<Int>,
  clashes: List<Bits>,
  refuted: Map<(Bits, List<Bits>), Loss> = Map(),
}

// Whether any casting that keeps the rules loses less than `loss`.
pub fn can_lose_less(parts: [Part], actors: [ActorId], loss: Loss) -> Bool {
  open = parts
    .filter(part => part.pin is none and not part.is_cut())
    .sorted_by(part => (not part.role.is_essential, parts.count(other => can_double(part, other))))
  ranges = actors.map(actor => bits_where(open, part => {
    not part.role.ruled_out.has(actor) and parts.all(it => it.pin != actor or can_double(it, part))
  }))

  var dealer = Dealer {
    times: open.map(part => part.stage_time()),
    essential_times: open.map(essential_time),
    clashes: open.map(part => bits_where(open, other => not can_double(part, other))),
  }

  dealer.can_lose_less(bits_where(open, _ => true), ranges.sorted(), loss)
}

// `ranges` has the parts that each actor who's left may be given.
fn Dealer.can_lose_less(edit self, left: Bits, ranges: [Bits], loss: Loss) -> Bool {
  if loss <= (@refuted.get((left, ranges)) else (0, 0, 0)) { return false }
  if left == 0 { return true }

  part = left.trailing_zeros()
  for index, range in ranges {
    if (range & (1 << part)) == 0 or ranges[..index].has(range) { continue }
    others = ranges[..index] + ranges[index + 1..]
    for hand in @fullest_hands(1 << part, left & range & ~@clashes[part], 0) {
      if @can_lose_less(left & ~hand, others, loss) { return true }
    }
  }

  rest = (loss.0 - @essential_times[part], loss.1 - @times[part], loss.2 - 1)
  if @can_lose_less(left & ~(1 << part), ranges, rest) { return true }

  @refuted[(left, ranges)] = loss
  false
}

// Returns each way to add to `held` from `offered` that leaves no room for a part that was
// `passed`.
fn Dealer.fullest_hands(self, held: Bits, offered: Bits, passed: Bits) -> List<Bits> {
  if offered == 0 {
    return if passed == 0 { [held] } else { [] }
  }

  part = offered.trailing_zeros()
  (bit, fits) = (1 << part, ~@clashes[part])
  @fullest_hands(held | bit, offered & fits, passed & fits)
    + @fullest_hands(held, offered & ~bit, passed | bit)
}

fn bits_where(parts: [Part], is_wanted: fn(Part) -> Bool) -> Bits {
  var bits = 0
  for index, part in parts {
    if is_wanted(part) { bits |= 1 << index }
  }

  bits
}
