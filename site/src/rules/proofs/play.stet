// What a director relies on in writing a role out.
part of play

// Whatever is written out or restored, every section plays when it did. And a role that has the
// write-outs that it had is on stage just where it was, whether that's because they were someone
// else's, or because it has been restored.
pub proof fn only_its_own_write_outs_move_a_role(before: Play, after: Play, role: RoleId) {
  require after.outline == before.outline and RunningOrder.of(before.outline) returns _

  spec (was, now) = (before.running_order(), after.running_order())
  spec has_the_same = every it: WriteOut {
    it.role != role or after.write_outs.has(it) == before.write_outs.has(it)
  }

  claim now.slots.size == was.slots.size
  claim every i, slot in now.slots {
    (slot.beat.section, slot.start, slot.end)
      == (was.slots[i].beat.section, was.slots[i].start, was.slots[i].end)
  }

  claim if has_the_same {
    every i in 0..now.slots.size { now.is_on(role, i) == was.is_on(role, i) }
  }

  prove if has_the_same {
    (every it in before.write_outs { it.role != role or after.write_outs.has(it) })
      and every it in after.write_outs { it.role != role or before.write_outs.has(it) }
  }
}
