// One pair of roles: the verdict on it, and either a way to pin it or the moves that would rescue
// it.
import icons { Icon }
import ../desk
import ../editing
import ../rules/company { Actor }
import ../rules/doubling { Part, Verdict }
import ../rules/outline { RoleId }
import ../rules/rescue { Rescue }
import ../survey
import ../wording/names { role_name }
import ../wording/phrases { hardest_moment, listing }
import ./rescue_card { RescueCard }

const rescues_at_first = 3

table tone(verdict: Verdict) -> Literal {
  :easy      => "success"
  :tight     => "warning"
  :too_quick => "danger"
  :together  => "muted"
}

pub view PairDetails(a: Part, b: Part, choices: [Part], on.choose: (RoleId, RoleId)) {
  live verdict = doubling.verdict(a, b, desk.play.margin)

  <section class="pair" aria-label="Chosen pair">
    <div class="pickers">
      <RolePicker
        label="First role"
        role={a.role.id}
        other={b.role.id}
        choices={choices}
        on.pick={on.choose((value, b.role.id))}
      />
      "and"
      <RolePicker
        label="Second role"
        role={b.role.id}
        other={a.role.id}
        choices={choices}
        on.pick={on.choose((a.role.id, value))}
      />
    </div>
    <h3 class={tone(@verdict)}>{@verdict.label}</h3>
    <p class="reason">{hardest_moment(desk.production, a, b)}</p>
    match @verdict {
      :easy | :tight => <PinBoth a={a} b={b}/>
      :too_quick => <Rescues key={(a.role.id, b.role.id)} a={a.role.id} b={b.role.id}/>
      :together => <p class="muted">"That takes a cut or an earlier exit, and not a move."</p>
    }
  </section>
}

view RolePicker(label: Str, role: RoleId, other: RoleId, choices: [Part], on.pick: RoleId) {
  <select aria-label={label} value={role} on.change={on.pick(value)}>
    for part in choices.filter(it => it.role.id != other) key part.role.id {
      <option value="{part.role.id}">{part.role.name}</option>
    }
  </select>
}

view PinBoth(a: Part, b: Part) {
  fn plays_either(actor: Actor) -> Bool {
    desk.casting.actor_of(a.role.id) == actor.id or desk.casting.actor_of(b.role.id) == actor.id
  }

  <div class="row">
    for actor in desk.play.actors.filter(it => plays_either(it)) {
      if a.pin == actor.id and b.pin == actor.id {
        <p class="muted">"Both are pinned to {actor.name}."</p>
      } else {
        <button
          class="small"
          on.click={editing.perform_all([
            :set_pin(a.role.id, actor.id),
            :set_pin(b.role.id, actor.id),
          ])}
        >
          <Icon name={icons.pin}/>"Pin both to {actor.name}"
        </button>
      }
    }
  </div>
}

view Rescues(a: RoleId, b: RoleId) {
  var shows_all = false

  if survey.rescues is none { <p class="muted">"Trying other running orders…"</p> }

  everything = survey.rescues else return
  found = everything.filter(rescue => rescue.rescues(a, b))
  shown = found[..if @shows_all { found.size } else { min(found.size, rescues_at_first) }]

  if found.is_empty() {
    <p class="muted">"No single move would rescue this pairing and keep your pins."</p>
  }
  <ul aria-label="Moves that would rescue this pairing">
    for rescue in shown { <RescueCard rescue={rescue}>{cost(rescue)}</RescueCard> }
  </ul>
  if shown.size < found.size {
    <button class="link" on.click={@shows_all = true}>"Show all {found.size} moves"</button>
  }
}

fn cost(rescue: Rescue) -> Text {
  if rescue.broken.is_empty() { return "Every present doubling still works." }
  pairs = rescue.broken.map(((a, b)) => "{role_name(desk.play, a)}/{role_name(desk.play, b)}")
  "Splits up {listing(pairs)}."
}
