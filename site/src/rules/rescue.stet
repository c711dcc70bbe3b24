// Moves of one scene, or of an intermission, that would let an actor double two more roles.
import ./casting { Casting, find_pin_clash, parts_in }
import ./company { Role }
import ./doubling { Part, can_double }
import ./outline { Outline, Place, RoleId, Section, SectionId }
import ./production { Production, revise }
import ./running_order { RunningOrder, Span }

pub data Move { section: SectionId, place: Place }

// `from` and `to` say where the section is and where it would go, by the clock as it is now.
// `gained` has the pairs of roles that could then be doubled, and `broken` those that someone
// doubles now and no longer could.
pub data Rescue {
  key move: Move,
  from: Span,
  to: Int,
  gained: List<(RoleId, RoleId)>,
  broken: List<(RoleId, RoleId)>,
}

pub fn Rescue.rescues(self, a: RoleId, b: RoleId) -> Bool {
  @gained.has((a, b)) or @gained.has((b, a))
}

// How much of the play the section jumps over, in seconds.
pub fn Rescue.distance(self) -> Int { max(@from.start - @to, @to - @from.end) }

// A move after which more roles are covered, including every essential one that was before.
pub data Remedy { rescue: Rescue, still_uncovered: List<Role> }

// Casts the play as it would be after the move, just as making the move would.
pub fn Rescue.as_remedy(self, now: Production) -> Remedy? {
  claim if result is some(remedy) {
    every role in remedy.still_uncovered {
      not role.is_essential or now.casting.actor_of(role.id) is none
    }
  }

  after = revise(now.play, [:move_section(@move.section, @move.place)]) catch _ {
    panic("a rescue keeps the pins")
  }

  (was, left) = (now.casting.uncovered(), after.casting.uncovered())
  if left.size >= was.size or stage_time(left) > stage_time(was) { return none }
  if left.any(part => part.role.is_essential and now.casting.actor_of(part.role.id) is not none) {
    return none
  }

  Remedy { rescue: self, still_uncovered: left.map(part => part.role) }
}

fn stage_time(parts: [Part]) -> Int { parts.sum(part => part.stage_time()) }

pub fn possible_moves(outline: Outline) -> List<Move> {
  kept = outline.sections.filter(section => not outline.is_left_out(section.id))
  cuts = outline.sections.filter(section => section.is_cut)
  var moves = List<Move>()
  for section in kept.filter(it => it.kind is :scene | :intermission) {
    for parent in homes_for(section, kept) {
      for sibling in kept {
        if sibling.parent != parent or sibling.id == section.id { continue }
        moves.push(Move { section: section.id, place: Place { parent, before: sibling.id } })
      }

      moves.push(Move { section: section.id, place: Place { parent } })

      // A cut section's cues still count, so its two sides may have different people. These come
      // last, so that the shortlist names a section that's still played if it can.
      for cut in cuts.filter(it => it.parent == parent) {
        moves.push(Move { section: section.id, place: Place { parent, before: cut.id } })
      }
    }
  }

  moves
}

// A scene is offered a place outside the acts only if the play has some there already.
fn homes_for(section: Section, kept: [Section]) -> List<SectionId?> {
  var homes = List<SectionId?>()
  if section.kind == :intermission or kept.any(it => it.kind == :scene and it.parent is none) {
    homes.push(none)
  }

  homes + kept.filter(it => it.kind == :act).map(act => some(act.id))
}

// Returns none if the move gains nothing, or if it would break a pin, change who's in a scene, or
// leave an intermission with no play on one side of it.
pub fn consider(now: Production, move: Move) -> Rescue? {
  var outline = copy now.play.outline
  outline.move(move.section, move.place)
  (before, after) = (now.casting.order, RunningOrder.of(outline).without(now.play.write_outs))
  if who_is_in_what(after) != who_is_in_what(before) { return none }
  faults = intermission_faults(outline, after)
  if faults.add_to(intermission_faults(outline, before)) { return none }

  parts = parts_in(after, now.play.roles, now.play.pins)
  gained = gained_pairs(now.casting.parts, parts)
  if gained.is_empty() or find_pin_clash(parts) is not none { return none }

  (from, moved) = (try before.span_of(move.section), try after.span_of(move.section))
  to = if moved.start < from.start { moved.start } else { moved.end }
  Rescue { move, from, to, gained, broken: broken_pairs(now.casting, parts) }
}

fn who_is_in_what(order: RunningOrder) -> Map<SectionId, List<RoleId>> {
  var found = Map<SectionId, List<RoleId>>()
  for slot in order.slots {
    if not slot.beat.on_stage.is_empty() { found[slot.beat.section] = slot.beat.on_stage }
  }

  found
}

// The ways in which an intermission can have no play next to it.
data IntermissionFaults { opens_evening: Bool, closes_evening: Bool, back_to_back: Int }

fn intermission_faults(outline: Outline, order: RunningOrder) -> IntermissionFaults {
  intermissions = outline.sections.filter(section => section.kind == :intermission)
  spans = intermissions
    .filter_map(section => order.span_of(section.id))
    .sorted_by(span => (span.start, span.end))
  var back_to_back = 0
  for next in 1..spans.size {
    if spans[next].start == spans[next - 1].end { back_to_back += 1 }
  }

  IntermissionFaults {
    opens_evening: spans.first()?.start == 0,
    closes_evening: spans.last()?.end == order.length(),
    back_to_back,
  }
}

// Mending one of them doesn't excuse another.
fn IntermissionFaults.add_to(self, earlier: IntermissionFaults) -> Bool {
  (@opens_evening and not earlier.opens_evening)
    or (@closes_evening and not earlier.closes_evening)
    or @back_to_back > earlier.back_to_back
}

fn gained_pairs(before: [Part], after: [Part]) -> List<(RoleId, RoleId)> {
  pairs_where(
    after,
    (i, j) => not can_double(before[i], before[j]) and can_double(after[i], after[j]),
  )
}

fn broken_pairs(now: Casting, after: [Part]) -> List<(RoleId, RoleId)> {
  pairs_where(after, (i, j) => {
    is_doubled = now.played_by[i] is not none and now.played_by[i] == now.played_by[j]
    is_doubled and not can_double(after[i], after[j])
  })
}

fn pairs_where(parts: [Part], is_wanted: fn(Size, Size) -> Bool) -> List<(RoleId, RoleId)> {
  var pairs = List<(RoleId, RoleId)>()
  for j in 0..parts.size {
    for i in 0..j {
      if is_wanted(i, j) { pairs.push((parts[i].role.id, parts[j].role.id)) }
    }
  }

  pairs
}

// Puts the shortest moves first, since they disturb the story least. The end of one act and the
// start of the next are the same moment, so only one of those is kept if they gain the same.
pub fn shortlist(rescues: [Rescue]) -> List<Rescue> {
  var distinct = Map<(SectionId, Int, List<(RoleId, RoleId)>), Rescue>()
  for rescue in rescues {
    _ = distinct.get_or_insert((rescue.move.section, rescue.to, copy rescue.gained), rescue)
  }

  distinct.values().sorted_by(rescue => (rescue.distance(), rescue.broken.size))
}
