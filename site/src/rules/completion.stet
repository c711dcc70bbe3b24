// The names that a cue's field offers for what's been typed in it.
import text_search
import unicode
import ./play { Play }

// Enter takes the first of these. The `chosen` are in the field already, so they're left out,
// unless one is what's meant and Enter would otherwise take someone else.
pub fn names_for(play: Play, chosen: [Text], typed: Str) -> List<Text> {
  known = play.roles.map(role => role.name)
  free = known.filter(name => not chosen.has(name))
  if typed.is_empty() { return free }

  containing = free
    .filter(name => text_search.contains(name, typed))
    .sorted_by(name => not begins_with(name, typed))
  if play.role_named(typed) is some(id) and play.role(id) is some(role) {
    return led_by(role.name, containing)
  }

  meant = (free + known).first_where(name => begins_with(name, typed)) else "{typed}"
  led_by(meant, containing + ["{typed}"])
}

fn led_by(first: Text, names: [Text]) -> List<Text> { [first] + names.filter(it => it != first) }

// Like the search, this overlooks accents as well as capitals.
fn begins_with(name: Str, typed: Str) -> Bool {
  start = text_search.fold(unicode.name_key(typed))
  not start.is_empty() and text_search.fold(unicode.name_key(name)).starts_with(start)
}
