// The phrases that several parts of the page share.
import ../rules/doubling { Change, Part }
import ../rules/production { Production }
import ../rules/running_order { Span }
import ../rules/timing { clock }
import ./sections { mention_slot }

// Returns "a", "a and b" or "a, b and c".
pub fn listing(items: [Text]) -> Text {
  if items.size <= 2 { return items.join(" and ") }
  "{items[..items.size - 1].join(", ")} and {items[items.size - 1]}"
}

// Returns "a, b, c and 2 more" for a long list.
pub fn short_listing(items: [Text]) -> Text {
  if items.size <= 4 { listing(items) } else { "{items[..3].join(", ")} and {items.size - 3} more" }
}

pub fn times(span: Span) -> Text { "{clock(span.start)} to {clock(span.end)}" }

// Returns "2:30 off stage for a change that takes 2:15".
pub fn allowance(change: Change) -> Text {
  "{clock(change.time_off())} off stage for a change that takes {clock(change.into.change)}"
}

// Describes the moment that decides whether one actor can play both parts.
pub fn hardest_moment(production: Production, a: Part, b: Part) -> Text {
  if doubling.first_meeting(a, b) is some(slot) {
    meeting = mention_slot(production, slot)
    return "{a.role.name} and {b.role.name} are on stage together in {meeting}."
  }

  change = doubling.tightest_change(a, b) else return "One of them has been cut."
  entrance = mention_slot(production, change.entrance.first)
  "From {change.from.name} to {change.into.name} there's {allowance(change)}, before {entrance}."
}
