// The actors, each with a running sheet to tape up in the dressing room.
import icons { Icon }
import widgets/menus
import ../desk
import ../editing
import ../rules/company { Actor }
import ../rules/doubling { Change }
import ../rules/timing { clock }
import ../wording/names { write_out_name }
import ../wording/phrases { listing }
import ../wording/sections { mention_slot }
import ./chart { costume }
import ./entry_fields { AddNames, NameField }
import ./icon_button { IconButton }

pub view CompanyCards() {
  <header class="section-head">
    <hgroup>
      <h2>"The company"</h2>
      <p>"Each actor's running sheet, timed from curtain up."</p>
    </hgroup>
    <AddNames
      label="New actors"
      example="Joan, Kwame"
      taken={desk.play.actors.map(actor => actor.name)}
      on.add={editing.perform_all(value.map(name => :add_actor(name)))}
    />
    <button disabled={desk.play.actors.is_empty()} on.click={Window.print()}>
      <Icon name={icons.printer}/>"Print"
    </button>
  </header>
  if desk.play.actors.is_empty() {
    <p class="empty">"There are no actors yet. Add their names above, with commas between them."</p>
  }
  <div class="sheets">
    for actor in desk.play.actors { <ActorCard actor={actor}/> }
  </div>
}

view ActorCard(actor: Actor) {
  live others = desk.play.actors.filter(other => other.id != actor.id).map(other => other.name)

  <article class="sheet">
    <header>
      <NameField
        class="actor-name"
        aria-label="Name of {actor.name}"
        name={actor.name}
        others={@others}
        on.rename={editing.perform(:rename_actor(actor.id, value))}
      />
      <IconButton
        label="Remove {actor.name}"
        on.click={editing.remove(
          actor.name,
          :remove_actor(actor.id),
          desk.play.roles_pinned_to(actor.id),
        )}
      >
        <Icon name={icons.trash_2}/>
      </IconButton>
    </header>
    if not @others.is_empty() { <SwapMenu actor={actor}/> }
    <RunningSheet actor={actor}/>
  </article>
}

view SwapMenu(actor: Actor) {
  <div class="swap">
    <menus.Menu class="small" aria-label="{actor.name}: Swap roles with">
      view label() { <Icon name={icons.arrow_left_right}/>"Swap roles with" }
      for other in desk.play.actors.filter(it => it.id != actor.id) {
        roles = desk.casting.parts_for(other.id).map(part => part.role.name)
        <menus.MenuItem on.click={editing.swap_roles(actor, other)}>
          <span class="partner">
            "{other.name} "
            <span class="muted">
              "({if roles.is_empty() { "no role" } else { roles.join(", ") }})"
            </span>
          </span>
        </menus.MenuItem>
      }
    </menus.Menu>
  </div>
}

view RunningSheet(actor: Actor) {
  live parts = desk.casting.parts_for(actor.id)
  live changes = doubling.changes(@parts)
  live load = [
    @parts.size.with_noun("role", "roles"),
    @changes.size.with_noun("change", "changes"),
    "{clock(@parts.sum(part => part.stage_time()))} on stage",
  ].join(" · ")

  <small class="load muted">{@load}</small>
  <ol>
    for (role, stint) in doubling.appearances(@parts) key stint.first {
      if @changes.first_where(it => it.entrance == stint) is some(change) {
        <ChangeLine change={change}/>
      }
      <li class="call">
        <span class="when">"{clock(stint.start)}–{clock(stint.end)}"</span>
        <span class="swatch costume-{costume(role.id)}"></span>
        <span class="what">
          <strong>{role.name}</strong>" in {mention_slot(desk.production, stint.first)}"
        </span>
      </li>
    }
  </ol>
}

view ChangeLine(change: Change) {
  live is_tight = change.verdict(desk.play.margin) == :tight

  <li class="change" class.tight={@is_tight}>
    <Icon name={if @is_tight { icons.zap } else { icons.shirt }}/>
    <span class="what">
      if @is_tight { "Tight change" } else { "Change" }
      ", {clock(change.spare())} to spare"
    </span>
  </li>
}

// A printout is always the running sheets, whichever view is on the screen.
pub view Printout() {
  live uncovered = desk.casting.uncovered().map(part => part.role.name)
  live write_outs =
    desk.play.in_running_order(desk.play.write_outs).map(it => write_out_name(desk.play, it))

  <div class="printout">
    <h2>{desk.play.title}</h2>
    if not @uncovered.is_empty() { <p>"Uncovered: {listing(@uncovered)}"</p> }
    if not @write_outs.is_empty() { <p>"Written out: {@write_outs.join("; ")}"</p> }
    <div class="sheets">
      for actor in desk.play.actors {
        <article class="sheet"><h3>{actor.name}</h3><RunningSheet actor={actor}/></article>
      }
    </div>
  </div>
}
