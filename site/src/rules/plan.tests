import ./play { Edit }
import ./production { revise }
import ./scripts { actor_1, essential, play_of, role_a, role_b }

const a_in_duet = WriteOut { role: role_a, section: 3 }
const b_in_duet = WriteOut { role: role_b, section: 3 }

fn plan_of(write_outs: [WriteOut], edits: List<Edit> = []) -> Plan? {
  lines: List<Text> = ["scene 9 +a", "scene 60", "scene 20 +ab", "scene 60", "scene 5 +b"]
  Plan(
    revise(play_of("ab", 1, lines), edits) catch _ { panic("it has one pin") },
    write_outs,
    Map(),
  )
}

test "a plan states what each line takes, beyond the director's own write-outs" {
  expect plan_of([b_in_duet])?.lines == [Line { write_out: b_in_duet, time_lost: 20 }]
  expect plan_of([WriteOut { role: role_b }])?.time_lost() == 25
  expect plan_of([WriteOut { role: role_b }], [:write_out(b_in_duet)])?.time_lost() == 5
}

test "write-outs that leave a role uncovered, or that count some time twice, are no plan" {
  expect plan_of([WriteOut { role: role_b, section: 5 }]) is none
  expect plan_of([b_in_duet, WriteOut { role: role_b }]) is none
}

test "nor are those that take from an essential or a pinned role" {
  protect: Edit = each(essential(role_a), Edit.set_pin(role_a, actor_1))
  expect plan_of([a_in_duet], [protect]) is none and plan_of([b_in_duet], [protect]) is not none
}
