// The notices that say what an edit or a swap has done to the casting.
import ../rules/play { Play }
import ../rules/production { Production }
import ../rules/swap { Refusal }
import ./names { actor_name, player_name }
import ./phrases { short_listing }

// Says which roles an edit has handed to someone else, if any. It leaves out those that the edit
// itself adds or cuts.
pub fn recasting(before: Production, after: Production) -> Text? {
  var moves = List<Text>()
  for part in after.casting.parts {
    was_in = before.casting.part(part.role.id) is some(earlier) and not earlier.is_cut()
    actor = after.casting.actor_of(part.role.id)
    if was_in and not part.is_cut() and actor != before.casting.actor_of(part.role.id) {
      moves.push("{part.role.name} to {player_name(after, part.role.id) else "nobody"}")
    }
  }

  if moves.is_empty() { return none }
  "Recast {short_listing(moves)}."
}

pub fn swap_refusal(play: Play, refusal: Refusal) -> Text {
  match refusal {
    :pinned(role, actor) =>
      "{role.name} is pinned to {actor_name(play, actor)}. Unpin it on Casting first."
    :ruled_out(role, actor) => "{actor_name(play, actor)} is never to be proposed for {role.name}. Change that on Roles first."
    :would_cover(role) =>
      "{role.name} could then be covered, and a swap doesn't change what's covered. Try Recast."
  }
}
