// A play together with its casting. The page shows nothing else, so it can't show a play whose pins
// clash, or a casting that's out of date.
//
// A play saves its casting as its `proposal`, which goes by id so that it outlasts an edit. All the
// code that casts works on `Choices`, and `last_proposed` and `as_proposal` convert between the
// two.
import ./casting {
  Casting, Choices, do_pins_agree, find_pin_clash, is_cast_if_possible, parts_in,
  proposes_only_from, puts_essentials_first, settle,
}
import ./company { Actor, ActorId }
import ./doubling { Change, Part }
import ./easing
import ./outline { RoleId }
import ./play { Edit, Play }
import ./running_order { RunningOrder }
import ./search

part proofs/production

pub type Production { pub readonly play: Play, pub readonly casting: Casting }
  claim @casting.parts.map(part => part.role) == @play.roles
  claim every part in @casting.parts { part.pin == @play.pins.get(part.role.id) }
  claim @casting.order == @play.running_order()
  claim @play.is_sound()
  // Whoever is on stage is one of the play's roles.
  claim has_only_roles_of(@play, @casting.order)
  // Whoever plays a role is in the company, whether they're pinned or proposed.
  claim every choice in @casting.played_by {
    if choice is some(actor) { @play.has_actor(actor) }
  }
  claim proposes_only_from(actor_ids(@play), @casting.parts, @casting.played_by)
  // A role is uncovered only if nobody in the company could add it.
  claim every i in 0..@casting.parts.size {
    is_cast_if_possible(@casting.parts, @casting.played_by, i, actor_ids(@play))
  }
  claim puts_essentials_first(actor_ids(@play), @casting.parts, @casting.played_by)

spec fn has_only_roles_of(play: Play, order: RunningOrder) -> Bool {
  every slot in order.slots {
    every role in slot.beat.on_stage { play.has_role(role) }
  }
}

// Casts a play as it was last proposed. Fails if its pins clash.
pub fn Production.new(take play: Play) -> Production {
  require play.passes_checks()
  claim if succeeds {
    identical(result.play, Play { ..old play, proposal: result.play.proposal })
  }

  choices = last_proposed(play)
  cast(play, play.running_order(), choices)
}

// Makes the edits and casts the play again. Fails if its pins would then clash.
pub fn revise(take play: Play, edits: [Edit]) -> Production {
  require play.passes_checks()

  // Neither an edit to the script nor the new casting alters a pin.
  claim if succeeds {
    every role: RoleId {
      result.play.pins.get(role) == (old play).pins.get(role)
        or any change in edits { change is :set_pin(named, _) and named == role }
    }
  }

  for change in edits { play.apply(change) }
  cast_from(play, last_proposed(play))
}

// Searches for a casting, beginning from `start`. Wherever it begins, it's the last proposal that
// it prefers to keep. Fails if the play's pins clash.
pub fn cast_from(play: Play, start: [ActorId?]) -> Production {
  require play.passes_checks()
  claim if succeeds {
    identical(result.play, Play { ..play, proposal: result.play.proposal })
  }

  order = play.running_order()
  choices = choose(play, order, start)
  cast(play, order, choices)
}

fn choose(play: Play, order: RunningOrder, start: [ActorId?]) -> Choices {
  parts = parts_in(order, play.roles, play.pins)
  if find_pin_clash(parts) is some(clash) { fail clash }

  actors = actor_ids(play)
  found = search.cover(parts, actors, start)
  ease_until_settled(parts, actors, last_proposed(play), play.margin, found)
}

// Easing may free someone for a role that the search missed. The rules then cast it, and that
// casting needs easing in its turn.
fn ease_until_settled(
  parts: [Part],
  actors: [ActorId],
  proposed: [ActorId?],
  margin: Int,
  take choices: Choices,
) -> Choices {
  proved require do_pins_agree(parts)

  loop {
    eased = easing.ease(parts, actors, proposed, margin, choices)
    choices = settle(parts, actors, eased)
    if choices == eased { return eased }
  }
}

fn cast(play: Play, take order: RunningOrder, choices: [ActorId?]) -> Production {
  proved require play.is_sound() and order == play.running_order()
  proved require has_only_roles_of(play, order)

  casting = Casting(order, play.roles, play.pins, actor_ids(play), choices)
  Production { play: Play { ..play, proposal: as_proposal(play, casting.played_by) }, casting }
}

pub fn actor_ids(play: Play) -> List<ActorId> { play.actors.map(actor => actor.id) }

fn last_proposed(play: Play) -> Choices { play.roles.map(role => play.proposal.get(role.id)) }

fn as_proposal(play: Play, choices: [ActorId?]) -> Map<RoleId, ActorId> {
  var proposal = Map<RoleId, ActorId>()
  for index, role in play.roles {
    if choices[index] is some(actor) { proposal[role.id] = actor }
  }

  proposal
}

// Returns the changes that have less than the margin to spare, with the tightest first.
pub fn Production.tight_changes(self) -> List<(Actor, Change)> {
  @play.actors
    .flat_map(actor => {
      doubling.tight_changes(@casting.parts_for(actor.id), @play.margin).map(it => (actor, it))
    })
    .sorted_by(((_, change)) => change.spare())
}
