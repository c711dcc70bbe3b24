// The most that one actor can play of a hand of parts, if those that aren't protected may be
// written out of any section. The answer is exact.
//
// It walks through the evening, keeping each way of getting this far that may yet be the best.
import ./casting { Casting, Hand }
import ./doubling { Part }
import ./running_order { Slot }

// Here parts and slots are known by their positions.
pub data Appearance { part: Size, slot: Size }

// The latest appearance in one way through the evening, with the time that's been played by its
// end, and the position of the step before it.
data Step { appearance: Appearance, end: Int, played: Int, previous: Size? }

// A way is the position of its latest step, or none if the actor hasn't been on yet.
type Way = Size?

// `section_ends` has, for each slot, the first one that's outside its section. `work` counts the
// steps and the slots of every walk so far.
pub type Sharing {
  parts: [Part],
  slots: [Slot],
  is_on: List<List<Bool>>,
  section_ends: List<Size>,
  steps: List<Step> = [],
  longest_change: Int = 0,
  pub readonly work: Int = 0,
}

pub fn Sharing.new(casting: Casting) -> Sharing {
  slots = casting.order.slots[..]
  Sharing {
    parts: casting.parts,
    slots,
    is_on: casting.parts.map(part => slots.map(slot => slot.beat.on_stage.has(part.role.id))),
    section_ends: slots.map(slot => {
      last = slots.find_last_where(it => it.beat.path.has(slot.beat.section))
      (last else panic("a slot is in its own section")) + 1
    }),
  }
}

// Returns none if the protected parts can't all be played in full.
pub fn Sharing.most_time(edit self, hand: Hand) -> Int? { @played(try @best_way(hand)) }

// Returns the appearances that make up that time, from the last to the first.
pub fn Sharing.appearances(edit self, hand: Hand) -> List<Appearance>? {
  var found = List<Appearance>(), way = try @best_way(hand)
  while way is some(at) {
    found.push(@steps[at].appearance)
    way = @steps[at].previous
  }

  found
}

fn Sharing.best_way(edit self, hand: Hand) -> Way? {
  @steps.clear()
  @longest_change = hand.map(part => Int(@parts[part].role.change)).max() else 0
  ways = @walk(0, @slots.size, hand, [none])
  @work += @steps.size
  ways.max_by(way => @played(way))
}

fn Sharing.played(self, way: Way) -> Int { @steps[way else return 0].played }

// Carries the ways through these slots. A part that misses a section's own time misses all that's
// in the section, since a lead-in can't be written out by itself.
fn Sharing.walk(edit self, from: Size, to: Size, parts: [Size], take ways: List<Way>) -> List<Way> {
  @work += to - from
  var slot = from
  while slot < to {
    if not parts.any(part => @is_on[part][slot]) {
      slot += 1
      continue
    }

    end = copy @section_ends[slot]
    @drop_beaten(edit ways, slot)
    protected = parts.count(part => @is_on[part][slot] and @parts[part].is_protected())
    var onward = List<Way>()
    for part in parts {
      if not @is_on[part][slot] or protected > Int(@parts[part].is_protected()) { continue }
      step = @enter(ways, Appearance { part, slot }) else continue
      onward += @walk_inside(slot, parts, part, [step])
    }

    ways = if protected > 0 { onward } else { onward + @walk_inside(slot, parts, none, ways) }
    slot = end
  }

  ways
}

// Goes on through what's nested in a slot's section, once `played` has had the slot itself.
fn Sharing.walk_inside(
  edit self,
  slot: Size,
  parts: [Size],
  played: Size?,
  take ways: List<Way>,
) -> List<Way> {
  end = copy @section_ends[slot]
  if end == slot + 1 { return ways }
  @walk(slot + 1, end, parts.filter(part => part == played or not @is_on[part][slot]), ways)
}

// Adds the appearance to the best way that leaves time to change for it, if any does.
fn Sharing.enter(edit self, ways: [Way], appearance: Appearance) -> Size? {
  slot = @slots[appearance.slot]
  leave_by = slot.start - @parts[appearance.part].role.change
  var best: Way? = none
  for way in ways {
    if way is some(at) and @steps[at].end > leave_by {
      if @steps[at].appearance.part != appearance.part { continue }
    }

    if best is some(rival) and @played(rival) >= @played(way) { continue }
    best = some(way)
  }

  previous = try best
  played = @played(previous) + slot.beat.length
  @steps.push(Step { appearance, end: slot.end, played, previous })
  @steps.size - 1
}

// A way that has had time for any change beats every other that has played no more.
fn Sharing.drop_beaten(self, edit ways: List<Way>, slot: Size) {
  leave_by = @slots[slot].start - @longest_change
  var rested: Size? = none
  for way in ways {
    at = way else continue
    if @steps[at].end <= leave_by and @played(way) > @played(rested) { rested = at }
  }

  if rested is not none {
    ways.retain(way => way == rested or @played(way) > @played(rested))
  }
}
