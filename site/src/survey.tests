import ./rules/drawn_plays { full_size_play, nested_production }
import ./rules/outline { Place }
import ./rules/play { Edit }
import ./rules/production { revise }
import ./rules/rescue { Move }
import ./rules/scripts { Letter, essential, play_of }

// Returns the roles that are uncovered, and their time on stage.
fn shortfall(production: Production) -> (Int, Int) {
  uncovered = production.casting.uncovered()
  (uncovered.size, uncovered.sum(part => part.stage_time()))
}

fn after_move(now: Production, move: Move) -> Production {
  revise(now.play, [:move_section(move.section, move.place)]) catch _ { panic("it keeps the pins") }
}

test "the remedies are the three shortest moves that help, with the most helpful first" (
  seed: u64,
  essentials: List<Letter>,
) {
  marks = essentials.map(letter => essential(letter.role()))
  now = revise(nested_production(seed).play, marks)
  candidates = await find_rescues(now)
  moves = rescue.possible_moves(now.play.outline)
  expect candidates == rescue.shortlist(moves.filter_map(move => rescue.consider(now, move)))
  expect candidates == candidates.sorted_by(it => it.distance())

  helpful = candidates.map(it => it.move).filter(move => {
    (before, after) = (shortfall(now), shortfall(after_move(now, move)))
    stranded = after_move(now, move).casting.uncovered().filter(part => part.role.is_essential)
    after.0 < before.0
      and after.1 <= before.1
      and stranded.all(part => now.casting.uncovered().any(it => it.role == part.role))
  })

  found = await find_remedies(now, candidates)
  expect found.map(remedy => remedy.rescue.move)
    == helpful[..min(helpful.size, 3)].sorted_by(move => shortfall(after_move(now, move)).0)
  for remedy in found {
    left = after_move(now, remedy.rescue.move).casting.uncovered()
    expect remedy.still_uncovered == left.map(part => part.role)
  }
}

test "a play of the brief's size is shown the move that covers it, though it's a long one" {
  set_time_limit(2m)
  now = revise(full_size_play(140), [])
  found = await find_remedies(now, await find_rescues(now))
  expect found.map(remedy => remedy.still_uncovered.size) == [0]
}

// Returns a play with this many roles, a rescue that covers no more of it, and one that does.
fn one_short(role_count: Size) -> (Production, Rescue, Rescue) {
  lines: List<Text> = ["scene 10 +a", "scene 20 +b", "intermission 900", "scene 10 +c", "scene 90"]
  extras = List.filled_by(role_count - 3, number => Edit.add_role("Extra {number}"))
  now = revise(play_of("abc", 1, lines), extras) catch _ { panic("it has no pins") }
  (some(useless), some(cure)) = (
    rescue.consider(now, Move { section: 3, place: Place { before: 2 } }),
    rescue.consider(now, Move { section: 5, place: Place { before: 2 } }),
  ) else panic("both rescue a and b")

  (now, useless, cure)
}

// Thirty scenes have about this many moves.
type Rank = Int where 0 <= it <= 1000

test "if any move helps then one is offered, however many shorter ones don't" (rank: Rank) {
  (now, useless, cure) = one_short(3)
  found = await find_remedies(now, List.filled(rank, useless) + [cure])
  expect found.map(remedy => remedy.rescue) == [cure]
}

test "with thirty roles, it stops after 150 moves only if it has something to offer" {
  (now, useless, cure) = one_short(30)
  late = List.filled(150, useless) + [cure, cure]
  expect (await find_remedies(now, late)).size == 1
  expect (await find_remedies(now, [cure] + late)).size == 1
}

test "in a play of over thirty roles, the 150th move gets a trial, and the next doesn't" {
  (now, useless, cure) = one_short(31)
  last_in = await find_remedies(now, List.filled(149, useless) + [cure])
  first_out = await find_remedies(now, List.filled(150, useless) + [cure])
  expect last_in.map(remedy => remedy.rescue) == [cure] and first_out.is_empty()
}

test "a longer move that covers every role is listed ahead of a shorter one that doesn't" {
  lines: List<Text> = ["scene 9 +ab", "scene 9 +cd", "scene 9 +e", "scene 100"]
  now = revise(play_of("abcde", 3, lines), [])
  found = await find_remedies(now, await find_rescues(now))
  expect found[..2].map(it => (it.rescue.distance(), it.still_uncovered.size)) == [(18, 0), (9, 1)]
}
