// How the page names things, and puts what it has worked out into words.
import ./rules/casting { PinClash }
import ./rules/company { ActorId }
import ./rules/doubling { Change, Part }
import ./rules/outline { Outline, RoleId, Section, SectionId }
import ./rules/play { Cue, Edit, Play }
import ./rules/production { Production }
import ./rules/rescue { Move }
import ./rules/running_order { Span }
import ./rules/shelf { Fate }
import ./rules/staging { StrayExit }
import ./rules/swap { Refusal }
import ./rules/timing { clock }
import ./rules/write_out { WriteOut }

pub fn title(play: Play) -> Text {
  if play.title.is_blank() { "“Untitled play”" } else { "“{play.title}”" }
}

// Returns "2" for the second act, "2.3" for its third scene, and "4" for the fourth passage of
// anything. An intermission has no number.
pub fn number(outline: Outline, section: Section) -> Text {
  if section.kind == :intermission { return "" }

  peers = outline.children(section.parent).filter(peer => peer.kind == section.kind)
  position = (peers.find_where(peer => peer.id == section.id) else return "") + 1
  if section.kind == :passage { return "{position}" }

  act = outline.lineage(section.parent).first() else return "{position}"
  "{number(outline, act)}.{position}"
}

// Returns "Scene 2.3", "Passage 4" or "Intermission".
pub fn kind_and_number(outline: Outline, section: Section) -> Text {
  "{section.kind.label} {number(outline, section)}".trim()
}

pub fn name(outline: Outline, section: Section) -> Text {
  if section.title.is_blank() { kind_and_number(outline, section) } else { section.title }
}

// Names a section in the middle of a sentence.
pub fn mention(outline: Outline, id: SectionId) -> Text {
  section = outline.find(id) else return "a section that has gone"
  if not section.title.is_blank() { return "“{section.title}”" }
  if section.kind == :intermission { return "the intermission" }
  if section.kind == :passage and section.parent is some(parent) {
    return "{kind_and_number(outline, section)} of {mention(outline, parent)}"
  }

  kind_and_number(outline, section)
}

pub fn mention_slot(production: Production, slot: Size) -> Text {
  mention(production.play.outline, production.casting.order.slots[slot].beat.section)
}

pub fn times(span: Span) -> Text { "{clock(span.start)} to {clock(span.end)}" }

// Returns "2:30 off stage for a change that takes 2:15".
pub fn allowance(change: Change) -> Text {
  "{clock(change.time_off())} off stage for a change that takes {clock(change.into.change)}"
}

// Returns "a", "a and b" or "a, b and c".
pub fn listing(items: [Text]) -> Text {
  if items.size <= 2 { return items.join(" and ") }
  "{items[..items.size - 1].join(", ")} and {items[items.size - 1]}"
}

// Returns "a, b, c and 2 more" for a long list.
pub fn short_listing(items: [Text]) -> Text {
  if items.size <= 4 { listing(items) } else { "{items[..3].join(", ")} and {items.size - 3} more" }
}

pub fn pin_clash(play: Play, clash: PinClash) -> Text {
  pinned = "{play.actor(clash.first.pin)?.name else "Someone"} would be pinned to both"
  if doubling.first_meeting(clash.first, clash.second) is none
      and doubling.tightest_change(clash.first, clash.second) is some(change) {
    return "{pinned}, with {allowance(change)}."
  }

  "{pinned}, and they would be on stage together."
}

// Says what's left undone if the director declines these edits.
pub fn not_done(play: Play, edits: [Edit]) -> Text {
  edits.map(change => "{edit_not_done(play, change)}.").join(" ")
}

// It spells out the edits that can cost a pin, since the page asks about no others.
fn edit_not_done(play: Play, change: Edit) -> Text {
  match change {
    :add_section(kind, _) => "The {kind.name} wasn't added"
    :change_section(id, :length(time)) =>
      "The time of {mention(play.outline, id)} wasn't changed to {clock(time)}"
    :change_section(id, :is_cut(true)) => "{subject(play, id)} wasn't cut"
    :change_section(id, :is_cut(false)) => "{subject(play, id)} wasn't restored"
    :set_cues(id, cue, names) => cues_not_set(play, id, cue, names)
    :move_section(id, _) => "{subject(play, id)} wasn't moved"
    :remove_section(id) => "{subject(play, id)} wasn't deleted"
    :change_role(id, :change(time)) =>
      "The costume change for {role_name(play, id)} wasn't set to {clock(time)}"
    :remove_role(id) => "{role_name(play, id)} wasn't removed"
    :remove_actor(id) => "{play.actor(id)?.name else "The actor"} wasn't removed"
    :set_pin(role, some(actor)) =>
      "{role_name(play, role)} wasn't pinned to {play.actor(actor)?.name else "that actor"}"
    :restore(it) => "{role_name(play, it.role)} wasn't restored to {extent(play, it)}"
    else => "The edit wasn't made"
  }
}

fn cues_not_set(play: Play, id: SectionId, cue: Cue, names: [Text]) -> Text {
  section = play.outline.find(id) else return "The {cue.name}s weren't changed"
  cued = if cue == :entrance { section.enters } else { section.exits }
  added = names.filter(name => not cued.any(role => role == play.role_named(name)))
  removed = cued
    .filter(role => not names.any(name => role == play.role_named(name)))
    .map(role => role_name(play, role))

  var clauses = List<Text>()
  if not added.is_empty() { clauses.push("{were_not(added)} added to") }
  if not removed.is_empty() { clauses.push("{were_not(removed)} removed from") }
  "{clauses.join(", and ")} the {cue.name}s of {mention(play.outline, id)}"
}

fn were_not(names: [Text]) -> Text {
  "{listing(names)} {if names.size == 1 { "wasn't" } else { "weren't" }}"
}

// Names a section at the start of a sentence.
fn subject(play: Play, id: SectionId) -> Text {
  words = mention(play.outline, id)
  words.strip_prefix("the ").map(rest => "The {rest}") else words
}

// An edit may be about a role that another tab has deleted.
fn role_name(play: Play, id: RoleId) -> Text { play.role(id)?.name else "that role" }

// Says what would become of this play if it were replaced.
pub fn fate(open: Play, it: Fate) -> Text {
  promise = "File will offer {title(open)} until you replace another play that you've worked on."
  match it {
    :not_worth_keeping => "It has no changes to keep."
    :kept(none) => promise
    :kept(some(lost)) =>
      "{promise} {title(lost)} would be lost, since only one replaced play is kept."
    :lost => "This browser has no room to keep it, so {title(open)} would be lost. You can save it to a file first."
  }
}

pub fn swap_refusal(play: Play, refusal: Refusal) -> Text {
  match refusal {
    :pinned(role, actor) =>
      "{role.name} is pinned to {actor_name(play, actor)}. Unpin it on Casting first."
    :ruled_out(role, actor) => "{actor_name(play, actor)} is never to be proposed for {role.name}. Change that on Roles first."
    :would_cover(role) =>
      "{role.name} could then be covered, and a swap doesn't change what's covered. Try Recast."
  }
}

fn actor_name(play: Play, id: ActorId) -> Text {
  play.actor(id)?.name else panic("the actor is in the company")
}

pub fn stray_exit(play: Play, exit: StrayExit) -> Text {
  role = play.role(exit.role)?.name else panic("a cue names a role")
  section = mention(play.outline, exit.section)
  if exit.has_entrance { return "{role} is kept on until an exit from {section}." }
  "{role} exits from {section} without entering."
}

// Returns "Fool, out of “Gate”".
pub fn write_out(play: Play, it: WriteOut) -> Text {
  role = play.role(it.role)?.name else panic("a write-out names a role")
  "{role}, out of {extent(play, it)}"
}

fn extent(play: Play, it: WriteOut) -> Text {
  it.section.map(id => mention(play.outline, id)) else "the whole play"
}

// Says which roles an edit has handed to someone else, if any. It leaves out those that the edit
// itself adds or cuts.
pub fn recasting(before: Production, after: Production) -> Text? {
  var moves = List<Text>()
  for part in after.casting.parts {
    was_in = before.casting.part(part.role.id) is some(earlier) and not earlier.is_cut()
    actor = after.casting.actor_of(part.role.id)
    if was_in and not part.is_cut() and actor != before.casting.actor_of(part.role.id) {
      moves.push("{part.role.name} to {after.play.actor(actor)?.name else "nobody"}")
    }
  }

  if moves.is_empty() { return none }
  "Recast {short_listing(moves)}."
}

// Returns "Move “Gate” before “Tower”".
pub fn instruction(outline: Outline, move: Move) -> Text {
  start = "Move {mention(outline, move.section)}"
  home = move.place.parent.map(act => mention(outline, act))
  next = move.place.before else return "{start} to the end of {home else "the play"}"
  "{start} before {mention(outline, next)}"
}

// Describes the moment that decides whether one actor can play both parts.
pub fn hardest_moment(production: Production, a: Part, b: Part) -> Text {
  if doubling.first_meeting(a, b) is some(slot) {
    meeting = mention_slot(production, slot)
    return "{a.role.name} and {b.role.name} are on stage together in {meeting}."
  }

  change = doubling.tightest_change(a, b) else return "One of them has been cut."
  entrance = mention_slot(production, change.entrance.first)
  "From {change.from.name} to {change.into.name} there's {allowance(change)}, before {entrance}."
}

pub fn player(production: Production, part: Part) -> Text {
  pinned = production.play.actor(part.pin)?.name
  if part.is_cut() {
    return pinned.map(actor => "Never on stage (pinned to {actor})") else "Never on stage"
  }

  actor = production.play.actor(production.casting.actor_of(part.role.id)) else return "Uncovered"
  if pinned is none { actor.name } else { "{actor.name} (pinned)" }
}
