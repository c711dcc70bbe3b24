// The names that a cue's field offers for what's been typed in it.
import text_search
import ./play { Play, is_same_name }

// Enter picks the first of these, so "Guard" has to come ahead of "Second Guard". A name that's new
// comes last, so that it can be picked even if it's part of another.
pub fn names_for(play: Play, chosen: [Text], typed: Str) -> List<Text> {
  known = play.roles
    .map(role => role.name)
    .filter(name => not chosen.has(name) and text_search.contains(name, typed))
  if typed.is_empty() { return known }
  if play.role_named(typed) is none { return known + ["{typed}"] }
  known.sorted_by(name => not is_same_name(name, typed))
}
