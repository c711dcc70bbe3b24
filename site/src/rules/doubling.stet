// Whether one actor can play two roles.
import ./company { ActorId, Role }
import ./running_order { Stint }

// A role, with all that casting it depends on.
pub data Part { role: Role, pin: ActorId?, stints: List<Stint> }

pub fn Part.is_cut(self) -> Bool { @stints.is_empty() }

// A plan takes no time from such a part.
pub fn Part.is_protected(self) -> Bool { @role.is_essential or @pin is not none }

pub fn Part.may_go_to(self, actor: ActorId) -> Bool {
  if @pin is none { not @role.ruled_out.has(actor) } else { @pin == actor }
}

pub fn Part.stage_time(self) -> Int { @stints.sum(stint => stint.end - stint.start) }

pub fn can_double(a: Part, b: Part) -> Bool {
  a.stints.all(x => b.stints.all(y => leaves_time(x, y, b.role) or leaves_time(y, x, a.role)))
}

fn leaves_time(exit: Stint, entrance: Stint, into: Role) -> Bool {
  exit.last < entrance.first and entrance.start - exit.end >= into.change
}

// A costume change, between the end of one stint and the start of another.
pub data Change { from: Role, into: Role, exit: Stint, entrance: Stint }

pub fn Change.time_off(self) -> Int { @entrance.start - @exit.end }

// It's negative if the change can't be made.
pub fn Change.spare(self) -> Int { @time_off() - @into.change }

// Returns the changes that an actor with these parts would make, in order.
pub fn changes(parts: [Part]) -> List<Change> {
  track = appearances(parts)
  var found = List<Change>()
  for next in 1..track.size {
    ((from, exit), (into, entrance)) = (track[next - 1], track[next])
    if from.id != into.id { found.push(Change { from, into, exit, entrance }) }
  }

  found
}

// Returns every stint of these parts, in the order that they're played.
pub fn appearances(parts: [Part]) -> List<(Role, Stint)> {
  parts
    .flat_map(part => part.stints.map(stint => (part.role, stint)))
    .sorted_by(((_, stint)) => stint.first)
}

// Returns the first slot in which both are on stage.
pub fn first_meeting(a: Part, b: Part) -> Size? {
  for x in a.stints {
    for y in b.stints {
      if x.first <= y.last and y.first <= x.last { return max(x.first, y.first) }
    }
  }

  none
}

pub fn tightest_change(a: Part, b: Part) -> Change? {
  changes([a, b]).min_by(change => change.spare())
}

pub table Verdict | label: Str {
  easy            | "Can double"
  tight           | "Tight change"
  too_quick       | "Too little time"
  together        | "On stage together"
}

// A change is tight if it can be made, but with less than `margin` seconds to spare.
pub fn Change.verdict(self, margin: Int) -> Verdict {
  if @spare() < 0 { :too_quick } else if @spare() < margin { :tight } else { :easy }
}

// Returns the tight changes that an actor with these parts would make, in order.
pub fn tight_changes(parts: [Part], margin: Int) -> List<Change> {
  changes(parts).filter(change => change.verdict(margin) == :tight)
}

pub fn verdict(a: Part, b: Part, margin: Int) -> Verdict {
  if first_meeting(a, b) is not none { return :together }
  tightest_change(a, b)?.verdict(margin) else :easy
}
