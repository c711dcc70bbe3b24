import ./drawn_plays { nested_lines }
import ./model
import ./play { Play }
import ./production { revise }
import ./scripts { Length, essential, play_of, roles }
import ./write_out { WriteOut }

fn most_of(lines: [Text], essentials: Str = "") -> Int? {
  edits = roles(essentials).map(role => essential(role))
  now = revise(play_of("abc", 1, lines), edits) catch _ { panic("it has no pins") }
  var sharing = Sharing(now.casting)
  sharing.most_time([0, 1, 2])
}

test "a part gives up the scene that it shares, and enough around that to change" {
  lines: List<Text> = ["scene 9 +a", "scene 60 +a", "scene 200 +ab", "scene 59 +a", "scene 5 +a"]
  expect most_of(lines) == 333
  expect most_of(lines, essentials: "b") == 209
  expect most_of(lines, essentials: "ab") is none
}

test "a part that gives up a lead-in gives up its passages too" {
  inside: List<Text> = ["  passage 60", "  passage 500"]
  expect most_of(["scene 9 +b", "scene 60 +a"] + inside, essentials: "b") == 9
  expect most_of(["scene 9 +b", "scene 0 +a", "  passage 60"] + inside, essentials: "b") == 569
}

fn time_of(play: Play) -> Int {
  play.roles.flat_map(role => model.follow(play, role.id)).sum(((time, is_on)) => time * Int(is_on))
}

// Tries every set of these write-outs, and has the model walk the actor through what's left.
fn most_by_trying(play: Play, options: [WriteOut]) -> Int? {
  if model.can_get_through(play, play.roles) { return time_of(play) }
  [first, ..] = options else return none
  with_it = Play { ..play, write_outs: play.write_outs + [first] }
  [most_by_trying(play, options[1..]), most_by_trying(with_it, options[1..])]
    .filter_map(it => it)
    .max()
}

// Returns a write-out for each stretch that a role is in, unless the role is essential.
fn options_in(play: Play) -> List<WriteOut> {
  var options = List<WriteOut>()
  for role in play.roles.filter(it => not it.is_essential) {
    is_on = model.presence(play.outline, role.id)
    for index, stretch in model.stretches_of(play.outline) {
      if is_on[index] and not stretch.is_cut() {
        options.push(WriteOut { role: role.id, section: stretch.section.id })
      }
    }
  }

  options
}

test "it plays as much as trying every write-out does" (
  seed: u64,
  changes: [Length; 3],
  are_essential: [Bool; 3],
) {
  set_time_limit(2m)
  var play = play_of("abcde", 1, nested_lines(seed))
  for role in roles("de") { play.apply(:remove_role(role)) }
  for index in 0..3 {
    play.roles[index].change = changes[index].seconds
    play.roles[index].is_essential = are_essential[index]
  }

  // Each option doubles the work of trying them all, so a long script loses its last sections.
  while options_in(play).size > 7 {
    play.apply(:remove_section(play.outline.sections[play.outline.sections.size - 1].id))
  }

  casting = revise(play, []).casting
  var sharing = Sharing(casting)
  most = sharing.most_time([0, 1, 2])
  expect most == most_by_trying(play, options_in(play))
  expect most == sharing.appearances([0, 1, 2])
    .map(all => all.sum(it => casting.order.slots[it.slot].beat.length))
}
