// Looks for the plan that loses least. Nothing here needs to be trusted, since Plan checks it.
import ./casting { Choices, Hand }
import ./company { ActorId, Role }
import ./dealing
import ./doubling { Part, can_double }
import ./outline { RoleId }
import ./plan { Plan }
import ./play { Play }
import ./production { Production, actor_ids, cast_from, revise }
import ./running_order { Slot }
import ./search
import ./sharing { Sharing }
import ./write_out { WriteOut }

// If there's no plan, it has the essential roles that couldn't be covered.
pub type Fit = plan(Plan) | no_plan(List<Role>)

pub fn fit(now: Production, effort: Int = dealing.usual_effort) -> Fit {
  (parts, actors) = (now.casting.parts[..], actor_ids(now.play))

  // Any other role can be written out, so there's a plan if the protected ones can be cast.
  core = parts.map(part => if part.is_protected() { part } else { Part { ..part, stints: [] } })
  var start = search.cover(core, actors, now.casting.played_by), missing = List<Role>()
  for index, part in parts {
    if not part.is_protected() {
      start[index] = now.casting.played_by[index]
    } else if start[index] is none and not part.is_cut() {
      missing.push(part.role)
    }
  }

  if not missing.is_empty() { return :no_plan(missing) }
  :plan(plan_for(now, dealing.deal(now.casting, actors, start, effort)))
}

fn plan_for(now: Production, hands: [Hand]) -> Plan {
  parts = now.casting.parts[..]
  var sharing = Sharing(now.casting), played = List.filled(parts.size, List<Size>())
  var start: Choices = List.filled(parts.size, none)
  for index, hand in hands {
    for part in hand { start[part] = now.play.actors[index].id }
    appearances = sharing.appearances(hand) else panic("a hand that's dealt can be played")
    for it in appearances { played[it.part].push(it.slot) }
  }

  var write_outs = List<WriteOut>()
  for index, part in parts {
    write_outs += write_outs_for(now, part.role.id, played[index])
  }

  // The casting that results may not be the one that was dealt, and may need fewer of them.
  loop {
    after = cast_in_full(now.play, write_outs, start)
    count = write_outs.size
    start = drop_spare(edit write_outs, now, after)
    if write_outs.size < count { continue }

    return Plan(now, now.play.in_running_order(write_outs), after.play.proposal)
      else panic("a plan keeps its promises")
  }
}

// Returns the write-outs that take a role out of all but the slots that are `played`. If that
// leaves it no time in a scene, or in the play, it's written out of the whole of that.
fn write_outs_for(now: Production, role: RoleId, played: [Size]) -> List<WriteOut> {
  var kept = List<Slot>(), lost = List<Slot>()
  for index, slot in now.casting.order.slots {
    if not slot.beat.on_stage.has(role) { continue }
    if not played.has(index) { lost.push(slot) } else if slot.beat.length > 0 { kept.push(slot) }
  }

  if kept.is_empty() and not lost.is_empty() { return [WriteOut { role }] }

  var found = List<WriteOut>()
  for slot in lost {
    if found.any(it => it.reaches(slot.beat.path)) { continue }
    emptied_scene = slot.beat.path.first_where(
      id => now.play.outline.find(id)?.kind == :scene and not kept.any(it => it.beat.path.has(id))
    )
    found.push(WriteOut { role, section: emptied_scene else slot.beat.section })
  }

  found
}

// Casts the play as after any edit, so that people keep their roles where they can. That search may
// miss a casting that covers everything, and then it begins again from `start`, which does.
fn cast_in_full(play: Play, write_outs: [WriteOut], start: [ActorId?]) -> Production {
  var fitted = copy play
  for it in write_outs { fitted.apply(:write_out(it)) }

  usual = revise(fitted, []) catch _ { panic("writing out can't make pins clash") }
  if usual.casting.uncovered().is_empty() { return usual }
  cast_from(fitted, start) catch _ { panic("the pins have just agreed") }
}

// Drops each write-out whose role someone could play without it. Returns who then plays what.
fn drop_spare(edit write_outs: List<WriteOut>, now: Production, after: Production) -> Choices {
  var parts = copy after.casting.parts, played_by = copy after.casting.played_by
  for line in copy write_outs {
    index = parts.find_where(part => part.role.id == line.role) else panic("it names a role")
    others = write_outs.filter(it => it.role == line.role and it != line)
    restored = Part {
      ..parts[index],
      stints: (copy now.casting.order).without(others).stints_of(line.role),
    }

    actor = actor_ids(now.play).first_where(it => could_play(it, restored, parts, played_by))
      else continue

    parts[index] = restored
    played_by[index] = actor
    write_outs.retain(it => it != line)
  }

  played_by
}

fn could_play(actor: ActorId, wanted: Part, parts: [Part], played_by: [ActorId?]) -> Bool {
  if not wanted.may_go_to(actor) { return false }
  for index, part in parts {
    is_another_of_theirs = played_by[index] == actor and part.role.id != wanted.role.id
    if is_another_of_theirs and not can_double(part, wanted) { return false }
  }

  true
}
