import random
import ./drawn_plays { crowded_production, nested_production }
import ./dream { dream, names_in }
import ./fewest_moves { expect_moves_fewest }
import ./model
import ./outline { SectionId }
import ./play { Edit }
import ./scripts {
  actor_1, actor_2, essential, letters_of, nth_actor, nth_role, play_of, role_b, role_c, ruled_out,
}

fn plan_of(now: Production) -> Plan {
  :plan(found) = fit(now) else panic("there's a plan")
  expect_keeps_promises(found)
  found
}

// Each line is written as its role, its section or 0 for the whole play, and its time.
fn summary(lines: [Text], edits: List<Edit>) -> List<Text> {
  now = revise(play_of("ab", 1, lines), edits) catch _ { panic("it has no pins") }
  plan_of(now).lines
    .map(it => "{letters_of([it.write_out.role])} {it.write_out.section else 0} {it.time_lost}")
}

test "a role that loses all its time in a scene, or in the play, gets one line for that" {
  duet: List<Text> = ["scene +a", "  passage 5 +b", "  passage 6", "  passage 0 -b", "  passage 7"]
  expect summary(duet, [essential(role_b)]) == ["a 0 18"]
  expect summary(duet + ["scene 60", "scene 9 +a"], [essential(role_b)]) == ["a 1 18"]
  expect summary(duet + ["  passage 53", "  passage 9"], [essential(role_b)])
    == ["a 2 5", "a 3 6", "a 4 0", "a 5 7", "a 6 53"]
}

test "an act's lead-in goes only with all of the act" {
  lines: List<Text> = ["scene 9 +b", "act 60 +a", "  scene 500", "act", "  scene 9 +a"]
  expect summary(lines, [essential(role_b)]) == ["a 2 560"]
}

test "the director's own write-outs are kept, and their time isn't lost again" {
  lines: List<Text> = ["scene 50 +b", "scene 9 +ab", "scene 20 +a"]
  expect summary(lines, []) == ["a 0 29"]
  expect summary(lines, [:write_out(WriteOut { role: role_b, section: 1 })]) == ["b 0 9"]
}

test "a role that nobody may be proposed for is written out, unless it's essential" {
  lines: List<Text> = ["scene 9 +a", "scene 60", "scene 9 +b"]
  barred = ruled_out(role_b, actor_1)
  expect summary(lines, [barred]) == ["b 0 9"]
  now = revise(play_of("ab", 1, lines), [barred, essential(role_b)])
  expect fit(now) == :no_plan([now.play.roles[1]])
}

test "the Dream loses no more than it has to, for nine actors or thirteen" {
  set_time_limit(2m)
  expect plan_of(dream(9)).time_lost() == 65 * 60
  expect plan_of(dream(13)).time_lost() == 3 * 60
}

test "and none of that is the leads', if they're essential" {
  set_time_limit(2m)
  play = dream(9).play
  leads = names_in("Titania, Oberon, Puck, Bottom, Theseus, the lovers")
    .filter_map(name => play.role_named(name))
  found = plan_of(revise(play, leads.map(essential)))
  expect leads.size == 9 and found.time_lost() == 77 * 60
  expect found.lines.all(line => not leads.has(line.write_out.role))
}

test "a full casting that the usual search misses is taken from the deal" {
  set_time_limit(2m)

  // A hundred roles meet in pairs, but never two whose ids are the same modulo the six actors.
  var play = play_of("", 6, List.filled(1300, "scene 9")), rng = random.new(1)
  play.roles = List.filled_by(100, at => Role { id: nth_role(at), name: "{at}", change: 0 })
  for edit scene in play.outline.sections {
    (first, second) = (nth_role(rng.below(100)), nth_role(rng.below(100)))
    if first % 6 != second % 6 { scene.enters = [first, second] }
  }

  start = play.roles.map(role => some(nth_actor(role.id % 6)))
  usual = revise(play, [])
  full = cast_in_full(usual.play, [], start)
  expect not revise(usual.play, []).casting.uncovered().is_empty()
  expect full.casting.uncovered().is_empty()
  expect_moves_fewest(usual.play, full.play)
}

test "a drawn script has a plan that keeps its promises, unless an essential role is uncovered" (
  seed: u64,
  are_essential: [Bool; 5],
  is_barred: Bool,
) {
  set_time_limit(2m)
  var edits: List<Edit> = [ruled_out(role_c, actor_2, is_barred)]
  for index, is_essential in are_essential {
    if is_essential { edits.push(essential(nth_role(index))) }
  }

  expect_fits(revise(nested_production(seed).play, edits), effort: 10_000)
}

test "so has a play of 23 roles and 60 sections, even if the search is cut short" {
  set_time_limit(3m)
  expect_fits(crowded_production(u64(each(0..8))), effort: each(0, 300_000))
}

fn expect_fits(now: Production, effort: Int) {
  uncovered = now.casting.uncovered()
  stranded = uncovered.map(part => part.role).filter(role => role.is_essential)
  match fit(now, effort) {
    :no_plan(missing) => expect not missing.is_empty() and missing == stranded
    :plan(found) => {
      expect_keeps_promises(found)
      expect stranded.is_empty() and found.time_lost() <= uncovered.sum(part => part.stage_time())
    }
  }
}

// Judges a plan by the model alone.
fn expect_keeps_promises(found: Plan) {
  (before, after) = (found.before.play, found.after.play)
  expect Production(after) == found.after
  expect can_be_played(after, after.roles)
  expect_moves_fewest(before, after)
  for role in before.roles {
    lines = found.lines.filter(line => line.write_out.role == role.id)
    expect lines.is_empty() or not (role.is_essential or before.pins.has(role.id))
    expect time_in(before, role.id) - time_in(after, role.id) == lines.sum(line => line.time_lost)
    if lines.is_empty() { continue }

    if time_in(after, role.id) == 0 { expect lines.map(it => it.write_out.section) == [none] }
    for line in lines {
      restored = Play { ..after, write_outs: after.write_outs.filter(it => it != line.write_out) }
      expect time_in(restored, role.id) - time_in(after, role.id) == line.time_lost
      expect not can_be_played(restored, [role])

      section = before.outline.find(line.write_out.section else continue) else panic("it's there")
      if section.parent is some(id) and before.outline.find(id)?.kind == :scene {
        expect time_in(after, role.id, section: id) > 0
      }
    }
  }
}

// Whether each of these roles that's ever on has an actor, who can get through the evening.
fn can_be_played(play: Play, roles: [Role]) -> Bool {
  roles.filter(role => model.follow(play, role.id).any(stretch => stretch.1)).all(role => {
    actor = play.proposal.get(role.id) else return false
    (play.pins.get(role.id) == actor or not role.ruled_out.has(actor))
      and model.can_get_through(play, play.roles.filter(it => play.proposal.get(it.id) == actor))
  })
}

fn time_in(play: Play, role: RoleId, section: SectionId? = none) -> Int {
  is_on = model.presence_in(play, role)
  var time = 0
  for index, stretch in model.stretches_of(play.outline) {
    is_inside = section is none or stretch.nest.any(it => it.id == section)
    if is_on[index] and is_inside and not stretch.is_cut() { time += stretch.section.length }
  }

  time
}
