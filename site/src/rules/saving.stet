// Reads a play from the browser's storage or a file, either of which may have been edited by hand.
import json
import ./outline { RoleId }
import ./play { Play }
import ./production { Production }

// Returns none unless the text is a play that this page could have made, once any repeats have been
// dropped from its cues and its write-outs. Its pins may clash, as they can if it was saved under
// other rules of staging.
pub fn read_as_saved(text: Str) -> Play? {
  claim if result is some(play) { play.is_sound() and play.has_single_cues() }

  var play = try json.try_decode<Play>(text)
  for edit section in play.outline.sections {
    section.enters = without_repeats(section.enters)
    section.exits = without_repeats(section.exits)
  }

  play.write_outs = Set.of(play.write_outs).keys()
  if play.passes_checks() and has_sound_names(play) { play } else { none }
}

// The same, but it brings the play's casting up to date, and returns none if its pins clash.
pub fn read_and_cast(text: Str) -> Play? {
  claim if result is some(play) { play.is_sound() and play.has_single_cues() }

  (Production(try read_as_saved(text)) catch _ { return none }).play
}

pub fn write(play: Play) -> Text { json.encode(play) }

fn without_repeats(roles: [RoleId]) -> List<RoleId> { Set.of(roles).keys() }

fn has_sound_names(play: Play) -> Bool {
  play.roles.all(role => not role.name.is_blank() and play.role_named(role.name) == role.id)
    and play.actors.all(
      actor => not actor.name.is_blank() and play.actor_named(actor.name) == actor.id
    )
}
