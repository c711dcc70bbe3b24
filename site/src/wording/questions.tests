import ../rules/outline { Place }
import ../rules/scripts { actor_1, play_of, role_a, role_b }
import ../rules/write_out { WriteOut }

test "a notice says which edit wasn't made" {
  play = play_of("abc", 1, ["scene 9 +ab -a", "intermission 60"])
  cases: List<(Edit, Text)> = [
    (:add_section(:passage, Place { parent: 1 }), "The passage wasn't added."),
    (:change_section(2, :is_cut(false)), "The intermission wasn't restored."),
    (:move_section(1, Place {}), "Scene 1 wasn't moved."),
    (:remove_section(2), "The intermission wasn't deleted."),
    (:set_cues(1, :exit, []), "a wasn't removed from the exits of Scene 1."),
    (
      :set_cues(1, :entrance, ["A", "c", "Cy"]),
      "c and Cy weren't added to, and b wasn't removed from the entrances of Scene 1.",
    ),
    (:change_role(role_b, :change(90)), "The costume change for b wasn't set to 1:30."),
    (:restore(WriteOut { role: role_a }), "a wasn't restored to the whole play."),
  ]

  for (change, notice) in cases { expect not_done(play, [change]) == notice }
}

test "it still does if what the edit names has since been deleted" {
  play = play_of("", 0, [])
  cases: List<(Edit, Text)> = [
    (:remove_actor(actor_1), "The actor wasn't removed."),
    (:set_pin(role_a, actor_1), "that role wasn't pinned to that actor."),
    (
      :restore(WriteOut { role: role_a, section: 1 }),
      "that role wasn't restored to a section that has gone.",
    ),
  ]

  for (change, notice) in cases { expect not_done(play, [change]) == notice }
}
