// What a play, a role, an actor or a write-out is called.
import ../rules/company { ActorId }
import ../rules/outline { RoleId }
import ../rules/play { Play }
import ../rules/write_out { WriteOut }
import ./sections { mention }

pub fn play_name(play: Play) -> Text {
  if play.title.is_blank() { "“Untitled play”" } else { "“{play.title}”" }
}

// An edit may be about a role that another tab has deleted.
pub fn role_name(play: Play, id: RoleId) -> Text { play.role(id)?.name else "that role" }

pub fn actor_name(play: Play, id: ActorId) -> Text {
  play.actor(id)?.name else panic("the actor is in the company")
}

// Returns "Fool, out of “Gate”".
pub fn write_out_name(play: Play, it: WriteOut) -> Text {
  role = play.role(it.role)?.name else panic("a write-out names a role")
  "{role}, out of {extent(play, it)}"
}

pub fn extent(play: Play, it: WriteOut) -> Text {
  it.section.map(id => mention(play.outline, id)) else "the whole play"
}
