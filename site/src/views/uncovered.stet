// The roles that nobody plays, why that is, and the moves that would cover them.
import icons { Icon }
import ../desk
import ../rules/company { Actor }
import ../rules/doubling { Part, can_double }
import ../rules/rescue { Remedy }
import ../selection
import ../survey
import ../wording/phrases { hardest_moment, short_listing }
import ../wording/sections { mention }
import ./fit_panel { FitPanel }
import ./rescue_card { RescueCard }

pub view UncoveredNotice(on.inspect) {
  live names = desk.casting.uncovered().map(part => part.role.name)

  if @names.is_empty() {
    <p class="covered"><Icon name={icons.party_popper}/>"Every role has an actor."</p>
    return
  }

  <section class="uncovered">
    <h2><Icon name={icons.user_round_x}/>"Nobody is free for {short_listing(@names)}"</h2>
    // It comes first, so that its buttons stay put when the suggestions arrive.
    if not desk.play.actors.is_empty() { <FitPanel/> }
    match survey.remedies {
      none => <p class="trying muted">
        <span class="spinner"></span>"Trying other running orders…"
      </p>
      some([]) => <Advice on.inspect={on.inspect()}/>
      some(remedies) => <Remedies remedies={remedies}/>
    }
  </section>
}

view Advice(on.inspect) {
  (actors, crowd) = (desk.play.actors.size, desk.casting.order.most_on_stage())

  <p class="advice">
    if actors == 0 {
      "Add your actors under Company."
    } else if crowd > actors and desk.casting.order.fullest_slot() is some(slot) {
      section = desk.casting.order.slots[slot].beat.section
      "The fullest stage has {crowd} roles, for {actors.with_noun("actor", "actors")}. It's in "
      <button
        class="link"
        on.click={
          selection.select(section)
          on.inspect()
        }
      >
        {mention(desk.play.outline, section)}
      </button>
      ". That needs a write-out, a cut or more actors."
    } else {
      "No single move was found that covers more. Try a cut, a quicker costume or fewer pins."
    }
  </p>
}

view Remedies(remedies: [Remedy]) {
  <ul class="remedies" aria-label="Moves that would cover more">
    for remedy in remedies key remedy.rescue.move {
      left = remedy.still_uncovered.map(role => role.name)
      <RescueCard rescue={remedy.rescue}>
        if left.is_empty() { "Covers every role." } else { "Leaves only {short_listing(left)}." }
      </RescueCard>
    }
  </ul>
}

pub view WhyUncovered(part: Part) {
  <details class="why">
    <summary>"Why can't anyone add {part.role.name}?"</summary>
    <dl>
      for actor in desk.play.actors {
        <dt>{actor.name}</dt>
        <dd>{obstacle(actor, part)}</dd>
      }
    </dl>
  </details>
}

fn obstacle(actor: Actor, part: Part) -> Text {
  held = desk.casting.parts_for(actor.id)
  other = held.first_where(it => not can_double(it, part)) else return "You've ruled this out."
  hardest_moment(desk.production, other, part)
}
