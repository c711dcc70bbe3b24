// Write-outs that fit a play to its company. Anything may propose some, but only this file can make
// a plan of them, and it checks what the director is promised.
import ./company { ActorId }
import ./doubling { Part }
import ./outline { RoleId }
import ./play { Play }
import ./production { Production }
import ./write_out { WriteOut }

pub data Line { write_out: WriteOut, time_lost: Int }

// `after` is what applying it makes of `before`.
pub type Plan {
  pub readonly before: Production,
  pub readonly lines: List<Line>,
  pub readonly after: Production,
}
  // It adds its lines to the director's write-outs, and changes nothing else but the casting.
  claim @after.play == Play {
    ..@before.play,
    write_outs: @before.play.write_outs + @lines.map(line => line.write_out),
    proposal: @after.play.proposal,
  }
  // Every role that's left has an actor.
  claim every i, part in @after.casting.parts {
    part.is_cut() or @after.casting.played_by[i] is not none
  }
  // Each role loses just the time that its lines state, and an essential or pinned one loses
  // nothing.
  claim @after.casting.parts.size == @before.casting.parts.size
    and every i, was in @before.casting.parts {
      stated = @lines.filter(line => line.write_out.role == was.role.id)
      was.stage_time() - @after.casting.parts[i].stage_time() == stated.sum(line => line.time_lost)
        and if was.role.is_essential or @before.play.pins.has(was.role.id) {
          stated.is_empty() and @after.casting.parts[i].stints == was.stints
        }
    }

// Returns none unless the write-outs, cast as proposed, make such a plan.
pub fn Plan.new(
  before: Production,
  write_outs: [WriteOut],
  proposal: Map<RoleId, ActorId>,
) -> Plan? {
  claim if result is some(plan) {
    plan.before == before and plan.lines.map(line => line.write_out) == write_outs
  }

  play = Play { ..before.play, write_outs: before.play.write_outs + write_outs, proposal }
  if not play.passes_checks() { return none }
  after = Production(play) catch _ { return none }
  if not after.casting.uncovered().is_empty() { return none }

  lines = write_outs.map(it => Line { write_out: it, time_lost: time_taken(before, it) })
  for index, was in before.casting.parts {
    if not is_as_stated(was, after.casting.parts[index], lines) { return none }
  }

  Plan { before, lines, after }
}

pub fn Plan.time_lost(self) -> Int { @lines.sum(line => line.time_lost) }

fn time_taken(before: Production, write_out: WriteOut) -> Int {
  before.casting.order.slots
    .filter(slot => write_out.reaches(slot.beat.path) and slot.beat.on_stage.has(write_out.role))
    .sum(slot => slot.beat.length)
}

fn is_as_stated(was: Part, left: Part, lines: [Line]) -> Bool {
  own = lines.filter(line => line.write_out.role == was.role.id)
  if was.is_protected() and (not own.is_empty() or left.stints != was.stints) { return false }
  was.stage_time() - left.stage_time() == own.sum(line => line.time_lost)
}
