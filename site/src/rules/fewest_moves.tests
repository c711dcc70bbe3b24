// An exact answer to whether an edit moved more roles than it had to, which shares no code with
// easing.stet.
import ./play { Play }

// Tries every way of giving the actors the hands of roles that they have `after` an edit.
pub fn expect_moves_fewest(before: Play, after: Play) {
  hands = after.actors.map(actor => after.roles.filter(it => after.proposal.get(it.id) == actor.id))

  // A set of hands has a bit for each position. For each set, `most` has the most roles that stay
  // if those hands go to the first actors, one each.
  var most: List<Int?> = List.filled(1 << hands.size, none)
  most[0] = 0
  for given in 0..most.size - 1 {
    so_far = copy (most[given] else continue)

    // As many actors have been served as there are bits in the set, so the next one is at that
    // count.
    actor = after.actors[given.count_ones()].id
    for at, hand in hands {
      is_allowed = hand.all(role => match after.pins.get(role.id) {
        some(pinned) => pinned == actor
        none => not role.ruled_out.has(actor)
      })

      if ((given >> at) & 1) == 1 or not is_allowed { continue }

      staying = so_far + hand.count(role => before.proposal.get(role.id) == actor)
      most[given | (1 << at)] = max(most[given | (1 << at)] else 0, staying)
    }
  }

  expect most[most.size - 1] == after.proposal.count((role, it) => before.proposal.get(role) == it)
}
