// Reads a play from the browser's storage or a file, either of which may have been edited by hand.
import json
import ./play { Play }
import ./production { Production }

// Returns none unless the text is a play that this page could have made.
pub fn read(text: Str) -> Play? {
  play = try json.try_decode<Play>(text)
  if not (has_sound_ids(play) and has_sound_names(play) and has_sound_links(play)) { return none }
  (Production(play) catch _ { return none }).play
}

pub fn write(play: Play) -> Text { json.encode(play) }

fn has_sound_ids(play: Play) -> Bool {
  ids = play.outline.sections.map(it => it.id)
    + play.roles.map(it => it.id)
    + play.actors.map(it => it.id)
  Set.of(ids).size == ids.size and ids.all(id => 0 < id < play.next_id) and play.next_id > 0
}

fn has_sound_names(play: Play) -> Bool {
  play.roles.all(role => not role.name.is_blank() and play.role_named(role.name) == role.id)
    and play.actors.all(
      actor => not actor.name.is_blank() and play.actor_named(actor.name) == actor.id
    )
}

fn has_sound_links(play: Play) -> Bool {
  cued = play.outline.sections.flat_map(section => section.enters + section.exits)
  play.outline.is_well_nested()
    and cued.all(role => play.role(role) is not none)
    and play.pins.all(
      (role, actor) => play.role(role) is not none and play.actor(actor) is not none
    )
}
