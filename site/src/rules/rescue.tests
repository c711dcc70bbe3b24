import ./drawn_plays { nested_production }
import ./every_move { Finding }
import ./play { Edit }
import ./scripts {
  Sketch, actor_1, essential, letters_of, lines_of, play_of, role_a, role_b, role_c,
}
import ./write_out { WriteOut }

fn solo(lines: [Text], edits: List<Edit> = []) -> Production {
  revise(play_of("abcde", 1, lines), edits)
}

fn rescues_for(now: Production) -> List<Rescue> {
  shortlist(possible_moves(now.play.outline).filter_map(move => consider(now, move)))
}

// Each is written as the section, the time that it goes to, and the pairs gained and broken.
fn summaries(now: Production) -> List<Text> {
  rescues_for(now).map(rescue => {
    gained = rescue.gained.map(((a, b)) => " +{letters_of([a, b])}").join("")
    broken = rescue.broken.map(((a, b)) => " -{letters_of([a, b])}").join("")
    "{rescue.move.section} to {rescue.to}{gained}{broken}"
  })
}

const three_in_a_row: List<Text> = ["scene 10 +a", "scene 20 +b", "intermission 900", "scene 30 +c"]

test "a scene can be put between two roles, or either role's scene beyond it" {
  now = solo(["scene 10 +a", "scene 20 +b", "scene 100"])
  expect summaries(now) == ["3 to 10 +ab", "2 to 130 +ab", "1 to 130 +ab"]
  expect rescues_for(now)[0].as_remedy(now)?.still_uncovered.size == 0
}

test "moving the intermission rescues one pairing at the cost of another" {
  expect summaries(solo(three_in_a_row))[0] == "3 to 10 +ab -bc"
}

test "a move that would break a pin isn't offered" {
  now = solo(three_in_a_row, [:set_pin(role_b, actor_1), :set_pin(role_c, actor_1)])
  expect summaries(now) == ["1 to 930 +ab", "1 to 960 +ab"]
}

test "a move that would end the evening with the intermission isn't offered" {
  now = solo(["scene 10 +a", "scene 20 +b", "intermission 900", "scene 100"])
  expect rescues_for(now).all(rescue => rescue.move.section != 4) and not summaries(now).is_empty()
}

test "nor is one that would begin the evening with it" {
  now = solo(["scene 100", "intermission 900", "scene 10 +a", "scene 20 +b"])
  expect rescues_for(now).all(rescue => rescue.move.section != 1) and not summaries(now).is_empty()
}

test "nor is one that ends it with the intermission, though it would no longer begin with it" {
  // Either b or c would be clear of the other if it came first.
  now = solo(["intermission 9", "scene 90 +a", "scene 9 +b", "intermission 9", "scene 9 +c"])
  expect consider(now, Move { section: 3, place: Place { before: 1 } })?.gained
    == [(role_b, role_c)]
  expect consider(now, Move { section: 5, place: Place { before: 1 } }) is none
}

test "the intermission is offered a place between the acts, and a scene isn't" {
  now = solo(["act 9 +a", "act 9 +b", "  intermission 900", "  scene 100"])
  moves = possible_moves(now.play.outline).filter(move => move.place.parent is none)
  expect moves.map(move => (move.section, move.place.before)) == [(3, 1), (3, 2), (3, none)]
  expect rescues_for(now).map(rescue => rescue.move)
    == [Move { section: 3, place: Place { before: 2 } }]
}

test "a scene can go ahead of an entrance that's been cut" {
  now = solo(["act", "  scene 100", "  scene 9 +a", "  passage +b cut", "  scene 9"])
  expect rescues_for(now)
    .map(it => it.move)
    .has(Move { section: 2, place: Place { parent: 1, before: 4 } })
}

test "a move is named by a section that's still played, if that comes to the same" {
  now = solo(["scene 9 +a", "scene 9 cut", "scene 9 +b", "scene 100"])
  expect rescues_for(now)[0].move == Move { section: 4, place: Place { before: 3 } }
}

test "of two moves that are as short, the one that splits fewer doublings is first" {
  splitting = rescues_for(solo(three_in_a_row))[0]
  harmless = Rescue { ..splitting, move: Move { section: 1, place: Place {} }, broken: [] }
  expect shortlist([splitting, harmless]) == [harmless, splitting]
}

test "a move that covers two walk-ons by uncovering a larger role is no remedy" {
  play = play_of("abcde", 2, ["scene 200 +d", "scene 400", "scene 500 +ae", "scene 1 +bc"])
  now = revise(play, [])
  found = consider(now, Move { section: 2, place: Place { before: 4 } }) else panic("it rescues")
  expect now.casting.uncovered().size == 2 and found.gained.size == 4
  expect found.as_remedy(now) is none
}

test "nor is one that covers more by uncovering an essential role, even for two others" {
  // With time to change, b and c could be covered in place of a, who's on for less than the two.
  lines: List<Text> = ["scene 2 +b", "scene 7 +ab", "scene 7 +ac", "scene 2 +c", "scene 60"]
  are_essential = each(false, true)
  now = solo(lines, [role_a, role_b, role_c].map(role => essential(role, are_essential)))
  found = consider(now, Move { section: 5, place: Place { before: 3 } }) else panic("it rescues")
  expect now.casting.actor_of(role_a) == actor_1
  expect (found.as_remedy(now) is none) == are_essential
}

test "a pairing isn't rescued by taking a scene away from someone who's on for its act" {
  expect summaries(solo(["act +a", "  scene 9", "  scene 9 +b", "act", "  scene 100"])) == []
}

test "a scene that a role is written out of can be moved to give it time to change" {
  lines: List<Text> = ["scene 9 +a", "scene 9 +b", "scene 100 +a"]
  expect summaries(solo(lines)) == []
  now = solo(lines, [:write_out(WriteOut { role: role_a, section: 3 })])
  expect summaries(now)[0] == "3 to 9 +ab"
}

test "a scene isn't moved out of an act that one of its roles is written out of" {
  lines: List<Text> = ["act", "  scene 9 +a", "  scene 9 +b", "act", "  scene 100 +c"]
  move = Move { section: 5, place: Place { parent: 1, before: 3 } }
  expect consider(solo(lines), move) is not none
  expect consider(solo(lines, [:write_out(WriteOut { role: role_c, section: 4 })]), move) is none
}

test "the two sides of a scene that takes no time are different places" {
  now = solo(["scene 200", "scene 0 +ec", "scene 0 +c", "scene 59 +a", "scene 200 +a"])
  expect summaries(now).has("1 to 200 +ac +ae")
}

test "nothing is moved into an act that's cut" {
  expect summaries(solo(["act", "  scene 9 +a", "  scene 9 +b", "act cut", "  scene 100"])) == []
}

test "it finds just the pairs that trying every move of a line finds" (sketches: [Sketch; 5]) {
  lines = lines_of(sketches)
  now = solo(lines)
  var expected = Set<(RoleId, RoleId)>()
  for from in 0..5 {
    for to in 0..5 {
      var moved = copy lines
      line = moved.remove(from)
      moved.insert(to, line)
      for pair in workable_pairs(solo(moved)) {
        if not workable_pairs(now).has(pair) { expected.add(pair) }
      }
    }
  }

  expect Set.of(rescues_for(now).flat_map(rescue => rescue.gained)) == expected
}

fn workable_pairs(production: Production) -> List<(RoleId, RoleId)> {
  parts = production.casting.parts
  parts.flat_map(
    a => parts
      .filter(b => a.role.id < b.role.id and can_double(a, b))
      .map(b => (a.role.id, b.role.id))
  )
}

test "in a nested script it finds just the moves that trying them all finds" (seed: u64) {
  now = nested_production(seed)
  var found = Set<Finding>()
  for rescue in rescues_for(now) {
    (section, gained) = (rescue.move.section, rescue.gained)
    moved = revise(now.play, [:move_section(section, rescue.move.place)]).play
    start = every_move.start_of(moved.outline, section) else panic("it's still played")
    found.add(Finding { section, start, gained })

    still_workable = every_move.workable_pairs(moved)
    doubled = every_move.workable_pairs(now.play)
      .filter(((a, b)) => now.casting.shared_actor(a, b) is not none)
    expect every_move.may_suggest(now.play, moved)
    expect rescue.broken == doubled.filter(pair => not still_workable.has(pair))
    expect rescue.distance() == (start - rescue.from.start).abs()
  }

  expect found == every_move.rescues_in(now.play)
}
