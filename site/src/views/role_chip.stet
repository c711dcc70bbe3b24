// A role's name on the board, which opens a menu for pinning it.
import icons { Icon }
import widgets/menus
import ../desk
import ../editing
import ../rules/company { Actor }
import ../rules/doubling { Part, can_double }
import ../rules/running_order { Span }
import ../wording/phrases { listing, times }
import ./chart { costume }

// Its menu has the times of the role's stints, since the keys can't reach those on the chart.
pub view RoleChip(part: Part) {
  live spans = part.stints.map(stint => times(Span { start: stint.start, end: stint.end }))

  <menus.Menu
    id="role-{part.role.id}"
    class="role-chip"
    class.pinned={part.pin is not none}
    aria-label={
      if part.pin is none { "Cast {part.role.name}" } else { "Cast {part.role.name} (pinned)" }
    }
  >
    view label() {
      <span class="swatch costume-{costume(part.role.id)}"></span>
      {part.role.name}
      if part.pin is not none { <Icon name={icons.pin}/> }
    }
    <p class="times" aria-hidden="true">"On stage {listing(@spans)}"</p>
    for actor in desk.play.actors {
      <menus.RadioItem checked={part.pin == actor.id} on.click={set_pin(part, actor)}>
        <span class="choice">"Pin to {actor.name}"</span>
        <small class="consequence">{consequence(part, actor)}</small>
      </menus.RadioItem>
    }
    <menus.MenuItem disabled={part.pin is none} on.click={set_pin(part, none)}>
      "Unpin"
    </menus.MenuItem>
  </menus.Menu>
}

fn set_pin(part: Part, actor: Actor?) {
  editing.perform(:set_pin(part.role.id, actor?.id))

  // The chip may now be in another lane, where it's a new element.
  Window.focus("role-{part.role.id}")
}

fn consequence(part: Part, actor: Actor) -> Text {
  if desk.casting.actor_of(part.role.id) == actor.id { return "plays it now" }
  if part.role.ruled_out.has(actor.id) { return "ruled out" }

  clashing = desk.casting.parts_for(actor.id).filter(other => not can_double(other, part))
  if clashing.is_empty() { return "free" }
  "clashes with {listing(clashing.map(other => other.role.name))}"
}
