// What a play, a role, an actor or a write-out is called.
//
// Whatever a play's cues, pins, write-outs and casting name is in that play, so a missing role or
// actor is a bug, and panics. The exception is an edit that hasn't been made, which may name one
// that another tab has deleted. The two functions that end in `_or` are for that.
import ../rules/company { ActorId }
import ../rules/outline { RoleId }
import ../rules/play { Play }
import ../rules/production { Production }
import ../rules/write_out { WriteOut }
import ./sections { mention }

pub fn play_name(play: Play) -> Text {
  if play.title.is_blank() { "“Untitled play”" } else { "“{play.title}”" }
}

pub fn role_name(play: Play, id: RoleId) -> Text {
  play.role(id)?.name else panic("the role is in the play")
}

pub fn actor_name(play: Play, id: ActorId) -> Text {
  play.actor(id)?.name else panic("the actor is in the company")
}

pub fn role_name_or(play: Play, id: RoleId, if_gone: Str) -> Text {
  play.role(id)?.name else if_gone
}

pub fn actor_name_or(play: Play, id: ActorId, if_gone: Str) -> Text {
  play.actor(id)?.name else if_gone
}

pub fn role_names(play: Play, ids: [RoleId]) -> List<Text> { ids.map(id => role_name(play, id)) }

// Returns the name of the role's actor, or none if the role is uncovered or cut.
pub fn player_name(production: Production, role: RoleId) -> Text? {
  actor_name(production.play, try production.casting.actor_of(role))
}

// Returns "Fool, out of “Gate”".
pub fn write_out_name(play: Play, it: WriteOut) -> Text {
  "{role_name(play, it.role)}, out of {extent(play, it)}"
}

// Returns "“Gate”" or "the whole play".
pub fn extent(play: Play, it: WriteOut) -> Text {
  it.section.map(id => mention(play.outline, id)) else "the whole play"
}
