import random
import ./drawn_plays { full_size_play }
import ./model
import ./play { Edit }
import ./production { revise }
import ./saving
import ./scripts {
  Letter, Sketch, actor_1, actor_2, actor_3, essential, letters_of, lines_of, nth_actor, nth_role,
  play_of, role_a, role_b, role_c, ruled_out,
}
import ./write_out { WriteOut }

// Opens a play as it was saved, with an actor or none for each role in turn.
fn saved_as(take play: Play, choices: [ActorId?], edits: [Edit] = []) -> Production {
  for change in edits { play.apply(change) }
  for index, choice in choices { play.proposal[play.roles[index].id] = choice else continue }
  reopened(play)
}

fn reopened(play: Play) -> Production {
  Production(saving.read_and_cast(saving.write(play)) else panic("it can be read"))
}

// The first actor doubles a and c, with a tight change. The second plays b, and the third nothing.
fn doubled(edits: [Edit] = []) -> Production {
  saved_as(
    play_of("abc", 3, ["scene 9 +ab", "scene 60 +b", "scene 9 +c"]),
    [actor_1, actor_2, actor_1],
    edits,
  )
}

test "the doubling is kept, though a search would give the idle actor a role" {
  expect swap_roles(doubled(), actor_1, actor_2).casting.played_by == [actor_2, actor_1, actor_2]
  expect swap_roles(doubled(), actor_3, actor_1).casting.played_by == [actor_3, actor_2, actor_3]
}

test "a pin on either side stops a swap, and one on someone else doesn't" {
  pinned = doubled([:set_pin(role_c, actor_1)])
  (a, b) = each((actor_1, actor_2), (actor_3, actor_1))
  expect swap_roles(pinned, a, b) fails Refusal.pinned(Role { id: role_c, .. }, actor_1)
  expect swap_roles(pinned, actor_2, actor_3).casting.played_by == [actor_1, actor_3, actor_1]
}

test "a pin on a role that's cut waits with its actor" {
  after = swap_roles(
    doubled([:set_pin(role_c, actor_1), :change_section(3, :is_cut(true))]),
    actor_1,
    actor_2,
  )
  expect after.casting.played_by == [actor_2, actor_1, none]
    and after.play.pins.get(role_c) == actor_1
}

test "nobody gets a role that they're ruled out of" {
  before = doubled([ruled_out(role_c, actor_2)])
  (a, b) = each((actor_1, actor_2), (actor_2, actor_1))
  expect swap_roles(before, a, b) fails Refusal.ruled_out(Role { id: role_c, .. }, actor_2)
  expect swap_roles(before, actor_1, actor_3).casting.played_by == [actor_3, actor_2, actor_3]
}

test "a swap that would free someone for an uncovered role is refused" {
  play = play_of("ab", 2, ["scene 9 +ab"])
  before = saved_as(play, [actor_1, none], [ruled_out(role_b, actor_2)])
  expect swap_roles(before, actor_1, actor_2) fails Refusal.would_cover(Role { id: role_b, .. })
}

test "and so is one after which an essential role would take the place of another" {
  before = saved_as(
    play_of("abc", 2, ["scene 9 +abc"]),
    [actor_1, actor_2, none],
    [essential(role_a), essential(role_c), ruled_out(role_c, actor_2)],
  )
  expect swap_roles(before, actor_1, actor_2) fails Refusal.would_cover(Role { id: role_c, .. })
}

// Returns five roles for three actors, who may be cast far from well. Some plays have a pin, a
// write-out, essential roles, and actors who are ruled out.
fn draw_saved_casting(seed: u64) -> Production {
  var rng = random.new(seed), edits = List<Edit>()
  lines = List.filled_by(5, _ => {
    (length, crowd) = (30 * rng.below(4), rng.below(5))
    "scene {length} +{letters_of(List.filled_by(crowd, _ => nth_role(rng.below(5))))}"
  })

  if rng.below(3) == 0 {
    edits.push(:set_pin(nth_role(rng.below(5)), nth_actor(rng.below(3))))
  }

  if rng.below(3) == 0 {
    edits.push(:write_out(WriteOut { role: nth_role(rng.below(5)) }))
  }

  for _ in 0..rng.below(5) { edits.push(essential(nth_role(rng.below(5)))) }

  for _ in 0..rng.below(4) {
    edits.push(ruled_out(nth_role(rng.below(5)), nth_actor(rng.below(3))))
  }

  saved_as(play_of("abcde", 3, lines), List.filled_by(5, _ => some(nth_actor(rng.below(3)))), edits)
}

fn roles_of(now: Production, actor: ActorId) -> List<Role> {
  now.casting.parts_for(actor).map(part => part.role)
}

// Returns all that the model has against this actor's playing these roles.
fn objections(now: Production, actor: ActorId, roles: [Role]) -> List<Refusal> {
  var found = List<Refusal>()
  for role in roles {
    match now.play.pins.get(role.id) {
      some(pinned) => if pinned != actor { found.push(:pinned(role, pinned)) }
      none => if role.ruled_out.has(actor) { found.push(:ruled_out(role, actor)) }
    }
  }

  for role in now.casting.uncovered().map(part => part.role) {
    kept = roles.filter(it => not role.is_essential or it.is_essential or now.play.pins.has(it.id))
    if not role.ruled_out.has(actor) and model.can_get_through(now.play, kept + [role]) {
      found.push(:would_cover(role))
    }
  }

  found
}

fn expect_agrees_with_model(before: Production, a: ActorId, b: ActorId) {
  reasons = objections(before, a, roles_of(before, b)) + objections(before, b, roles_of(before, a))
  after = swap_roles(before, a, b) catch refusal {
    expect reasons.has(refusal)
    return
  }

  expect reasons == []
  expect (roles_of(after, a), roles_of(after, b)) == (roles_of(before, b), roles_of(before, a))
  expect after.casting.parts == before.casting.parts
  expect reopened(after.play) == after
  expect swap_roles(after, b, a) == before
}

test "a swap is refused just if it would break a rule, and otherwise can be saved or swapped back" {
  before = draw_saved_casting(u64(each(0..300)))
  for (a, b) in [(actor_1, actor_2), (actor_3, actor_1), (actor_2, actor_3)] {
    expect_agrees_with_model(before, a, b)
  }
}

test "the same goes for the page's own castings of twenty-three parts" {
  before = reopened(revise(full_size_play(u64(each(0..6))), []).play)
  for at in 0..8 {
    expect_agrees_with_model(before, nth_actor(at), nth_actor(at + 1))
  }
}
