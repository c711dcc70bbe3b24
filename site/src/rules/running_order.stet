// The evening as it will be played: the beats that are left after cuts, against the clock.
import ./outline { Outline, RoleId, SectionId }
import ./staging { Beat }
import ./write_out { WriteOut }

// `start` and `end` are in seconds from curtain up.
pub data Span { start: Size, end: Size }
pub data Slot { beat: Beat, start: Size, end: Size }

pub type RunningOrder { pub readonly slots: List<Slot> }
  claim every slot in @slots { slot.end == slot.start + slot.beat.length }
  claim every i in 1..@slots.size { @slots[i].start == @slots[i - 1].end }
  claim every later in 0..@slots.size {
    every earlier in 0..later { @slots[earlier].end <= @slots[later].start }
  }

pub fn RunningOrder.new(beats: [Beat]) -> RunningOrder {
  claim result.slots.map(slot => slot.beat) == beats.filter(beat => not beat.is_cut)

  var slots = List<Slot>()
  for beat in beats {
    if beat.is_cut { continue }
    start = slots.last()?.end else 0
    slots.push(Slot { beat, start, end: start + beat.length })
  }

  RunningOrder { slots }
}

pub fn RunningOrder.of(outline: Outline) -> RunningOrder {
  claim result.slots.map(slot => slot.beat)
    == staging.stage(outline).beats.filter(beat => not beat.is_cut)
  claim every slot in result.slots {
    every role in slot.beat.on_stage { staging.is_cued(outline, role) }
  }

  RunningOrder(staging.stage(outline).beats)
}

// The same evening, with these roles off stage where they're written out.
pub fn RunningOrder.without(take self, write_outs: [WriteOut]) -> RunningOrder {
  claim result.is_left_of(old self, write_outs)

  if write_outs.is_empty() { return self }
  RunningOrder {
    slots: @slots.map(slot => {
      on_stage = write_out.remaining(slot.beat.on_stage, slot.beat.path, write_outs)
      Slot { ..slot, beat: Beat { ..slot.beat, on_stage } }
    }),
  }
}

// The slots differ only in who is on stage. A role is off in a section that it's written out of,
// and in all that's in that, and is otherwise as it was.
pub spec fn RunningOrder.is_left_of(self, whole: RunningOrder, write_outs: [WriteOut]) -> Bool {
  @slots.size == whole.slots.size and every i, slot in whole.slots {
    @slots[i] == Slot { ..slot, beat: Beat { ..slot.beat, on_stage: @slots[i].beat.on_stage } }
      and every role: RoleId {
        @is_on(role, i)
          == (whole.is_on(role, i) and every it in write_outs {
            it.role != role or (it.section is some(id) and not slot.beat.path.has(id))
          })
      }
  }
}

pub fn Span.length(self) -> Int { @end - @start }

pub fn RunningOrder.length(self) -> Int { @slots.last()?.end else 0 }

// Returns none if nothing is left of the section.
pub fn RunningOrder.span_of(self, section: SectionId) -> Span? {
  first = try @slots.first_where(slot => slot.beat.path.has(section))
  last = try @slots.last_where(slot => slot.beat.path.has(section))
  Span { start: first.start, end: last.end }
}

// No company smaller than this can cover every role.
pub fn RunningOrder.most_on_stage(self) -> Int {
  @slots.map(slot => slot.beat.on_stage.size).max() else 0
}

// Returns the first slot that has that many.
pub fn RunningOrder.fullest_slot(self) -> Size? {
  most = @most_on_stage()
  @slots.find_where(slot => slot.beat.on_stage.size == most)
}

// A role's time on stage from an entrance to an exit, over the slots from `first` to `last`.
pub data Stint { first: Size, last: Size, start: Size, end: Size }

pub fn RunningOrder.stints_of(self, role: RoleId) -> List<Stint> {
  claim @are_stints_of(result, role)

  var stints = List<Stint>()
  for index, slot in @slots {
    if not slot.beat.on_stage.has(role) { continue }
    if stints.last() is some(latest) and latest.last + 1 == index {
      stints[stints.size - 1] = Stint { ..latest, last: index, end: slot.end }
    } else {
      stints.push(Stint { first: index, last: index, start: slot.start, end: slot.end })
    }
  }

  stints
}

pub spec fn RunningOrder.is_on(self, role: RoleId, index: Int) -> Bool {
  0 <= index < @slots.size and @slots[index].beat.on_stage.has(role)
}

// The stints have the right times, and cover just the slots that the role is on stage for.
pub spec fn RunningOrder.are_stints_of(self, stints: [Stint], role: RoleId) -> Bool {
  (every stint in stints { @is_stint_of(stint, role) }) and every index in 0..@slots.size {
    if @is_on(role, index) {
      any stint in stints { stint.first <= index <= stint.last }
    }
  }
}

pub spec fn RunningOrder.is_stint_of(self, stint: Stint, role: RoleId) -> Bool {
  stint.first <= stint.last < @slots.size
    and stint.start == @slots[stint.first].start
    and stint.end == @slots[stint.last].end
    and every index in stint.first..=stint.last { @is_on(role, index) }
}
