import random
import ./drawn_plays { full_size_play }
import ./model
import ./play { Edit }
import ./production { revise }
import ./saving
import ./scripts { Letter, Sketch, letters_of, lines_of, play_of }
import ./write_out { WriteOut }

const role_a = 97
const role_b = 98
const role_c = 99

// Opens a play as it was saved, with an actor or none for each role in turn.
fn saved_as(take play: Play, choices: [ActorId?], edits: [Edit] = []) -> Production {
  for change in edits { play.apply(change) }
  for index, choice in choices { play.proposal[play.roles[index].id] = choice else continue }
  reopened(play)
}

fn reopened(play: Play) -> Production {
  Production(saving.read_and_cast(saving.write(play)) else panic("it can be read"))
}

// The first actor doubles a and c, with a tight change. The second plays b, and the third nothing.
fn doubled(edits: [Edit] = []) -> Production {
  saved_as(play_of("abc", 3, ["scene 9 +ab", "scene 60 +b", "scene 9 +c"]), [201, 202, 201], edits)
}

test "the doubling is kept, though a search would give the idle actor a role" {
  expect swap_roles(doubled(), 201, 202).casting.played_by == [202, 201, 202]
  expect swap_roles(doubled(), 203, 201).casting.played_by == [203, 202, 203]
}

test "a pin on either side stops a swap, and one on someone else doesn't" {
  pinned = doubled([:set_pin(role_c, 201)])
  (a, b) = each((201, 202), (203, 201))
  expect swap_roles(pinned, a, b) fails Refusal.pinned(Role { id: 99, .. }, 201)
  expect swap_roles(pinned, 202, 203).casting.played_by == [201, 203, 201]
}

test "a pin on a role that's cut waits with its actor" {
  after = swap_roles(doubled([:set_pin(role_c, 201), :change_section(3, :is_cut(true))]), 201, 202)
  expect after.casting.played_by == [202, 201, none] and after.play.pins.get(role_c) == 201
}

test "nobody gets a role that they're ruled out of" {
  before = doubled([:change_role(role_c, :is_ruled_out(202, true))])
  (a, b) = each((201, 202), (202, 201))
  expect swap_roles(before, a, b) fails Refusal.ruled_out(Role { id: 99, .. }, 202)
  expect swap_roles(before, 201, 203).casting.played_by == [203, 202, 203]
}

test "a swap that would free someone for an uncovered role is refused" {
  play = play_of("ab", 2, ["scene 9 +ab"])
  before = saved_as(play, [201, none], [:change_role(role_b, :is_ruled_out(202, true))])
  expect swap_roles(before, 201, 202) fails Refusal.would_cover(Role { id: 98, .. })
}

test "and so is one after which an essential role would take the place of another" {
  before = saved_as(
    play_of("abc", 2, ["scene 9 +abc"]),
    [201, 202, none],
    [
      :change_role(role_a, :is_essential(true)),
      :change_role(role_c, :is_essential(true)),
      :change_role(role_c, :is_ruled_out(202, true)),
    ],
  )
  expect swap_roles(before, 201, 202) fails Refusal.would_cover(Role { id: 99, .. })
}

// Returns five roles for three actors, who may be cast far from well. Some plays have a pin, a
// write-out, essential roles, and actors who are ruled out.
fn draw_saved_casting(seed: u64) -> Production {
  var rng = random.new(seed), edits = List<Edit>()
  lines = List.filled_by(
    5,
    _ => "scene {30 * rng.below(4)} +{letters_of(List.filled_by(rng.below(5), _ => 97 + rng.below(5)))}",
  )
  if rng.below(3) == 0 { edits.push(:set_pin(97 + rng.below(5), 201 + rng.below(3))) }
  if rng.below(3) == 0 { edits.push(:write_out(WriteOut { role: 97 + rng.below(5) })) }
  for _ in 0..rng.below(5) {
    edits.push(:change_role(97 + rng.below(5), :is_essential(true)))
  }

  for _ in 0..rng.below(4) {
    edits.push(:change_role(97 + rng.below(5), :is_ruled_out(201 + rng.below(3), true)))
  }

  saved_as(play_of("abcde", 3, lines), List.filled_by(5, _ => some(201 + rng.below(3))), edits)
}

fn roles_of(now: Production, actor: ActorId) -> List<Role> {
  now.casting.parts_for(actor).map(part => part.role)
}

// Returns all that the model has against this actor's playing these roles.
fn objections(now: Production, actor: ActorId, roles: [Role]) -> List<Refusal> {
  var found = List<Refusal>()
  for role in roles {
    match now.play.pins.get(role.id) {
      some(pinned) => if pinned != actor { found.push(:pinned(role, pinned)) }
      none => if role.ruled_out.has(actor) { found.push(:ruled_out(role, actor)) }
    }
  }

  for role in now.casting.uncovered().map(part => part.role) {
    kept = roles.filter(it => not role.is_essential or it.is_essential or now.play.pins.has(it.id))
    if not role.ruled_out.has(actor) and model.can_get_through(now.play, kept + [role]) {
      found.push(:would_cover(role))
    }
  }

  found
}

fn expect_agrees_with_model(before: Production, a: ActorId, b: ActorId) {
  reasons = objections(before, a, roles_of(before, b)) + objections(before, b, roles_of(before, a))
  after = swap_roles(before, a, b) catch refusal {
    expect reasons.has(refusal)
    return
  }

  expect reasons == []
  expect (roles_of(after, a), roles_of(after, b)) == (roles_of(before, b), roles_of(before, a))
  expect after.casting.parts == before.casting.parts
  expect reopened(after.play) == after
  expect swap_roles(after, b, a) == before
}

test "a swap is refused just if it would break a rule, and otherwise can be saved or swapped back" {
  before = draw_saved_casting(u64(each(0..300)))
  for (a, b) in [(201, 202), (203, 201), (202, 203)] { expect_agrees_with_model(before, a, b) }
}

test "the same goes for the page's own castings of twenty-three parts" {
  before = reopened(revise(full_size_play(u64(each(0..6))), []).play)
  for a in 201..209 { expect_agrees_with_model(before, a, a + 1) }
}
