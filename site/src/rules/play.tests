import ./drawn_plays { nested_lines }
import ./model
import ./scripts { actor_1, actor_2, first_free_id, play_of, role_a, role_b, ruled_out }

test "a cue finds a role however its name is typed, and adds one that's new" {
  var play = play_of("a", 0, ["scene 9"])
  play.apply(:set_cues(1, :entrance, [" A ", "Émile", "ÉMILE", " "]))
  expect play.roles.map(role => role.name) == ["a", "Émile"]
  expect play.outline.sections[0].enters == [role_a, first_free_id]
}

test "two roles can't have one name, and nor can two actors" {
  var play = play_of("ab", 2, [])
  play.apply(:change_role(role_a, :name("B")))
  play.apply(:rename_actor(actor_1, "actor 2"))
  play.apply(:add_actor("Actor 1"))
  expect play == play_of("ab", 2, [])
}

test "a role that's removed loses its cues" {
  var play = play_of("ab", 1, ["scene 9 +ab -a"])
  play.apply(:remove_role(role_a))
  expect play == play_of("b", 1, ["scene 9 +b"])
}

test "neither end of a pin can be removed" {
  var play = play_of("a", 1, [])
  play.apply(:set_pin(role_a, actor_1))
  play.apply(:remove_role(role_a))
  play.apply(:remove_actor(actor_1))
  expect (play.roles.size, play.actors.size, play.pins.get(role_a)) == (1, 1, actor_1)
}

test "a pin needs a role and an actor that are in the play" {
  var play = play_of("a", 1, [])
  play.apply(:set_pin(role_a, actor_2))
  play.apply(:set_pin(role_b, actor_1))
  expect play.pins.size == 0
}

test "an actor who's removed is no longer ruled out of anything" {
  var play = play_of("a", 2, [])
  play.apply(ruled_out(role_a, actor_2))
  play.apply(:remove_actor(actor_2))
  expect play == play_of("a", 1, [])
}

fn own_times(play: Play) -> Map<SectionId, Seconds> {
  Map.of(play.outline.sections, section => (section.id, section.length))
}

test "a scene's first passage moves nobody, and any other adds its own 2:00" (seed: u64) {
  before = play_of("abcde", 1, nested_lines(seed))
  for holder in before.outline.sections.filter(it => it.kind is :act | :scene) {
    var after = copy before, expected = own_times(before)
    after.apply(:add_section(:passage, Place { parent: holder.id }))
    if holder.kind == :scene and before.outline.sections.all(it => it.parent != holder.id) {
      for role in before.roles {
        expect model.follow(after, role.id) == model.follow(before, role.id)
      }

      expected[before.next_id] = holder.length
      expected[holder.id] = 0
    } else {
      expected[before.next_id] = 120
    }

    expect own_times(after) == expected
  }
}

test "dragging a passage changes no section's own time" (seed: u64) {
  before = play_of("abcde", 1, nested_lines(seed))
  for passage in before.outline.sections.filter(it => it.kind == :passage) {
    for holder in before.outline.sections {
      var after = copy before
      after.apply(:move_section(passage.id, Place { parent: holder.id }))
      expect own_times(after) == own_times(before)
    }
  }
}
