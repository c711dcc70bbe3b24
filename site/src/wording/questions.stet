// The words of the questions that the page asks, and of the notice that follows a no.
import ../question { Question }
import ../rules/casting { PinClash }
import ../rules/company { Role }
import ../rules/doubling
import ../rules/outline { SectionId }
import ../rules/play { Cue, Edit, Play }
import ../rules/shelf { Fate }
import ../rules/timing { clock }
import ./names { actor_name, actor_name_or, extent, play_name, role_name, role_name_or }
import ./phrases { allowance, listing }
import ./sections { mention }

// Asks whether to give up the pin on `role`, which is one of the two that clash.
pub fn unpin(play: Play, clash: PinClash, role: Role, not_done: Str) -> Question {
  Question {
    title: "One actor couldn't play both {clash.first.role.name} and {clash.second.role.name}",
    detail: describe_clash(play, clash),
    accept: "Unpin {role.name} and go on",
    decline: "Leave things as they are",
    not_done,
  }
}

fn describe_clash(play: Play, clash: PinClash) -> Text {
  actor = actor_name(play, clash.first.pin else panic("both roles are pinned"))
  pinned = "{actor} would be pinned to both"
  if doubling.first_meeting(clash.first, clash.second) is none
      and doubling.tightest_change(clash.first, clash.second) is some(change) {
    return "{pinned}, with {allowance(change)}."
  }

  "{pinned}, and they would be on stage together."
}

// Asks whether to remove a role or an actor, though that takes the pins from these roles.
pub fn remove(play: Play, name: Str, removal: Edit, pinned: [Role]) -> Question {
  Question {
    title: "Remove {name}?",
    detail: "That also unpins {listing(pinned.map(role => role.name))}.",
    accept: "Remove",
    not_done: not_done(play, [removal]),
    is_destructive: true,
  }
}

pub fn replace(open: Play, fate: Fate) -> Question {
  Question {
    title: "Replace the play that's open?",
    detail: describe_fate(open, fate),
    accept: "Replace it",
    not_done: "{play_name(open)} wasn't replaced.",
    is_destructive: fate is :lost | :kept(some(_)),
  }
}

fn describe_fate(open: Play, fate: Fate) -> Text {
  promise =
    "File will offer {play_name(open)} until you replace another play that you've worked on."
  match fate {
    :not_worth_keeping => "It has no changes to keep."
    :kept(none) => promise
    :kept(some(lost)) =>
      "{promise} {play_name(lost)} would be lost, since only one replaced play is kept."
    :lost => "This browser has no room to keep it, so {play_name(open)} would be lost. You can save it to a file first."
  }
}

pub fn not_opened(play: Play) -> Text { "{play_name(play)} wasn't opened." }

// Says what's left undone if the director declines these edits.
pub fn not_done(play: Play, edits: [Edit]) -> Text {
  edits.map(change => "{edit_not_done(play, change)}.").join(" ")
}

// It spells out the edits that can cost a pin, since the page asks about no others.
fn edit_not_done(play: Play, change: Edit) -> Text {
  gone = "that role"
  match change {
    :add_section(kind, _) => "The {kind.name} wasn't added"
    :change_section(id, :length(time)) =>
      "The time of {mention(play.outline, id)} wasn't changed to {clock(time)}"
    :change_section(id, :is_cut(true)) => "{subject(play, id)} wasn't cut"
    :change_section(id, :is_cut(false)) => "{subject(play, id)} wasn't restored"
    :set_cues(id, cue, names) => cues_not_set(play, id, cue, names)
    :move_section(id, _) => "{subject(play, id)} wasn't moved"
    :remove_section(id) => "{subject(play, id)} wasn't deleted"
    :change_role(id, :change(time)) =>
      "The costume change for {role_name_or(play, id, gone)} wasn't set to {clock(time)}"
    :remove_role(id) => "{role_name_or(play, id, gone)} wasn't removed"
    :remove_actor(id) => "{actor_name_or(play, id, "The actor")} wasn't removed"
    :set_pin(role, some(actor)) =>
      "{role_name_or(play, role, gone)} wasn't pinned to {actor_name_or(play, actor, "that actor")}"
    :restore(it) => "{role_name_or(play, it.role, gone)} wasn't restored to {extent(play, it)}"
    else => "The edit wasn't made"
  }
}

fn cues_not_set(play: Play, id: SectionId, cue: Cue, names: [Text]) -> Text {
  section = play.outline.find(id) else return "The {cue.name}s weren't changed"
  cued = if cue == :entrance { section.enters } else { section.exits }
  added = names.filter(name => not cued.any(role => role == play.role_named(name)))
  removed = cued
    .filter(role => not names.any(name => role == play.role_named(name)))
    .map(role => role_name(play, role))

  var clauses = List<Text>()
  if not added.is_empty() { clauses.push("{were_not(added)} added to") }
  if not removed.is_empty() { clauses.push("{were_not(removed)} removed from") }
  "{clauses.join(", and ")} the {cue.name}s of {mention(play.outline, id)}"
}

fn were_not(names: [Text]) -> Text {
  "{listing(names)} {if names.size == 1 { "wasn't" } else { "weren't" }}"
}

// Names a section at the start of a sentence.
fn subject(play: Play, id: SectionId) -> Text {
  words = mention(play.outline, id)
  words.strip_prefix("the ").map(rest => "The {rest}") else words
}
