// A play together with its casting. The page shows nothing else, so it can't show a play whose pins
// clash, or a casting that's out of date.
import ./casting { Casting, Choices, find_pin_clash, parts_in }
import ./company { Actor, ActorId }
import ./doubling { Change, changes }
import ./easing
import ./outline { RoleId }
import ./play { Edit, Play }
import ./running_order { RunningOrder }
import ./search

pub type Production { pub readonly play: Play, pub readonly casting: Casting }
  claim @casting.parts.map(part => part.role) == @play.roles
  claim every part in @casting.parts { part.pin == @play.pins.get(part.role.id) }
  claim @casting.order == RunningOrder.of(@play.outline)

// Casts a play as it was last proposed. Fails if its pins clash.
pub fn Production.new(take play: Play) -> Production {
  proposal = latest_proposal(play)
  cast(play, RunningOrder.of(play.outline), proposal)
}

// Makes the edits and casts the play again. Fails if its pins would then clash.
pub fn revise(take play: Play, edits: [Edit]) -> Production {
  // Neither an edit to the script nor the new casting alters a pin.
  claim if succeeds {
    every role: RoleId {
      result.play.pins.get(role) == (old play).pins.get(role)
        or any change in edits { change is :set_pin(named, _) and named == role }
    }
  }

  for change in edits { play.apply(change) }

  order = RunningOrder.of(play.outline)
  proposal = propose(play, order)
  cast(play, order, proposal)
}

fn propose(play: Play, order: RunningOrder) -> Choices {
  parts = parts_in(order, play.roles, play.pins)
  if find_pin_clash(parts) is some(clash) { fail clash }

  (actors, earlier) = (actor_ids(play), latest_proposal(play))
  easing.ease(parts, actors, earlier, play.margin, search.cover(parts, actors, earlier))
}

fn cast(play: Play, take order: RunningOrder, proposal: [ActorId?]) -> Production {
  proved require order == RunningOrder.of(play.outline)

  casting = Casting(order, play.roles, play.pins, actor_ids(play), proposal)
  var settled = Map<RoleId, ActorId>()
  for index, role in play.roles {
    if casting.played_by[index] is some(actor) { settled[role.id] = actor }
  }

  Production { play: Play { ..play, proposal: settled }, casting }
}

fn actor_ids(play: Play) -> List<ActorId> { play.actors.map(actor => actor.id) }

fn latest_proposal(play: Play) -> Choices { play.roles.map(role => play.proposal.get(role.id)) }

// Returns the changes that have less than the margin to spare, with the tightest first.
pub fn Production.tight_changes(self) -> List<(Actor, Change)> {
  @play.actors
    .flat_map(actor => changes(@casting.parts_for(actor.id)).map(change => (actor, change)))
    .filter(((_, change)) => change.verdict(@play.margin) == :tight)
    .sorted_by(((_, change)) => change.spare())
}
