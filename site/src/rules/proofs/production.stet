// The brief's third rule, as it's read off the page.
part of production

// Across the company's lanes and the uncovered list, a role that's ever on stage appears just once,
// and no other appears at all.
pub proof fn each_role_is_listed_once(now: Production, role: RoleId) {
  claim now.play.actors.sum(actor => times_listed(now.casting, role, actor.id))
      + times_listed(now.casting, role, none)
    == if now.casting.order.slots.any(slot => slot.beat.on_stage.has(role)) { 1 } else { 0 }

  (casting, actors) = (now.casting, now.play.actors)
  at = now.play.roles.find_where(it => it.id == role) else {
    prove every actor: ActorId? {
      every part in casting.lane(actor) { part.role.id != role }
    }

    prove every actor: ActorId? { times_listed(casting, role, actor) == 0 }
    prove actors.sum(actor => times_listed(casting, role, actor.id)) == 0
    return
  }

  (player, is_left) = (casting.played_by[at], not casting.parts[at].is_cut())
  prove every i, part in casting.parts { (part.role.id == role) == (i == at) }
  prove every actor: ActorId? {
    times_listed(casting, role, actor) == Int(is_left and actor == player)
  } by {
    is_in_one_lane(casting, at, actor, casting.parts.size)
  }

  sum_same(actors, actor => times_listed(casting, role, actor.id), actor => Int(actor.id == player))
  is_one_actor(actors, player)
}

proof fn is_in_one_lane(casting: Casting, at: Size, actor: ActorId?, size: Size) {
  require at < casting.parts.size and size <= casting.parts.size
  require every i, part in casting.parts {
    (part.role.id == casting.parts[at].role.id) == (i == at)
  }

  claim range_list(0, size)
      .filter(i => casting.played_by[i] == actor and not casting.parts[i].is_cut())
      .map(i => casting.parts[i])
      .count(part => part.role.id == casting.parts[at].role.id)
    == Int(at < size and casting.played_by[at] == actor and not casting.parts[at].is_cut())

  if size > 0 { is_in_one_lane(casting, at, actor, size - 1) }
}

proof fn is_one_actor(actors: [Actor], id: ActorId?) {
  require every j in 0..actors.size {
    every i in 0..j { actors[i].id != actors[j].id }
  }

  claim actors.sum(actor => Int(actor.id == id)) == Int(actors.any(actor => actor.id == id))

  if actors.size > 0 { is_one_actor(actors[..actors.size - 1], id) }
}

spec fn times_listed(casting: Casting, role: RoleId, actor: ActorId?) -> Int {
  casting.lane(actor).count(part => part.role.id == role)
}
