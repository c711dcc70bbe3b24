// Gives each of two actors the other's roles. It makes no new search, which might undo the
// doubling.
import ./company { ActorId, Role }
import ./play { Play }
import ./production { Production }

// Why a swap can't be made. `would_cover` has an uncovered role that the rules of casting would
// then give to someone.
pub type Refusal = pinned(Role, ActorId) | ruled_out(Role, ActorId) | would_cover(Role)

pub fn swap_roles(before: Production, a: ActorId, b: ActorId) -> Production {
  require before.play.has_actor(a) and before.play.has_actor(b)

  // Each of the two has just what the other had.
  claim if succeeds {
    result.casting.played_by.size == before.casting.played_by.size
      and every i, was in before.casting.played_by {
        (result.casting.played_by[i] == a) == (was == b)
          and (result.casting.played_by[i] == b) == (was == a)
      }
  }

  // Nobody else gains or loses a role, and the same roles are covered.
  claim if succeeds {
    every i, was in before.casting.played_by {
      was == a or was == b or result.casting.played_by[i] == was
    }
  }

  // The company, the pins, the outline, the write-outs and who is on stage when are as they were.
  claim if succeeds {
    identical(result.play, Play { ..before.play, proposal: result.play.proposal })
      and result.casting.order == before.casting.order
  }

  wanted = before.casting.played_by.map(actor => exchanged(actor, a, b))
  var play = copy before.play
  for index, part in before.casting.parts {
    actor = wanted[index] else continue
    if not part.may_go_to(actor) {
      if part.pin is some(pinned) { fail Refusal.pinned(part.role, pinned) }
      fail Refusal.ruled_out(part.role, actor)
    }

    play.proposal[part.role.id] = actor
  }

  after = Production(play) catch _ { panic("its pins are the same, and they agreed") }
  if after.casting.played_by != wanted { fail Refusal.would_cover(newly_covered(before, after)) }
  after
}

fn exchanged(actor: ActorId?, a: ActorId, b: ActorId) -> ActorId? {
  if actor == a { b } else if actor == b { a } else { actor }
}

fn newly_covered(before: Production, after: Production) -> Role {
  before.casting.uncovered()
      .first_where(part => after.casting.actor_of(part.role.id) is not none)?.role
    else panic("a workable proposal is altered only to cover a role")
}
