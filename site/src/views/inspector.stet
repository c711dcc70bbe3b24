// The details of the selected section.
import icons { Icon }
import widgets/menus
import ../desk
import ../editing
import ../rules/outline { Section }
import ../rules/play { SectionEdit }
import ../rules/staging { Staging }
import ../rules/write_out { WriteOut }
import ../selection
import ../wording/names { role_name, role_names }
import ../wording/phrases { listing, times }
import ../wording/sections
import ./cue_field { CueField }
import ./entry_fields { TimeField }
import ./icon_button { IconButton }
import ./write_outs { WriteOutList }

pub view Inspector(section: Section) {
  live has_children = not desk.play.outline.children(section.id).is_empty()
  live staged = staging.stage(desk.play.outline)

  fn change(detail: SectionEdit) { editing.perform(:change_section(section.id, detail)) }

  <section class="inspector" aria-label="Selected section">
    <Toolbar section={section}/>
    <div class="basics">
      <label>
        "Title"
        <input
          id="section-title"
          autocomplete="off"
          value={section.title}
          on.change={change(:title(value.trim()))}
        />
      </label>
      <label>
        if @has_children { "Lead-in" } else { "Running time" }
        <TimeField seconds={section.length} on.set={change(:length(value))}/>
      </label>
    </div>
    <small class="muted">
      if desk.casting.order.span_of(section.id) is some(span) { "It plays from {times(span)}. " }
      if @has_children { "The lead-in plays before what's nested here." }
    </small>
    if section.kind != :intermission {
      <CueField section={section} cue={:entrance} label="Enter at the start"/>
    }
    // The page gives an intermission no exits, but a file could, and they'd keep people on.
    if section.kind != :intermission or not section.exits.is_empty() {
      <CueField section={section} cue={:exit} label="Exit at the end"/>
      <StageNotes section={section} staged={@staged}/>
    }
    if section.kind != :intermission { <WritingOut section={section} staged={@staged}/> }
  </section>
}

view Toolbar(section: Section) {
  <header>
    <h3>{sections.kind_and_number(desk.play.outline, section)}</h3>
    <StepButton section={section} is_later={false}/>
    <StepButton section={section} is_later={true}/>
    <button
      class="small"
      on.click={editing.perform(:change_section(section.id, :is_cut(not section.is_cut)))}
    >
      if section.is_cut { "Restore" } else { <Icon name={icons.scissors}/>"Cut" }
    </button>
    <IconButton
      label="Delete this {section.kind.name}"
      on.click={editing.perform(:remove_section(section.id))}
    >
      <Icon name={icons.trash_2}/>
    </IconButton>
    <IconButton label="Close" on.click={selection.select(none)}><Icon name={icons.x}/></IconButton>
  </header>
}

view StepButton(section: Section, is_later: Bool) {
  live place = desk.play.outline.next_place(section, is_later)

  <IconButton
    label={if is_later { "Move later" } else { "Move earlier" }}
    disabled={@place is none}
    on.click={editing.perform(:move_section(section.id, @place else return))}
  >
    <Icon name={if is_later { icons.arrow_down } else { icons.arrow_up }}/>
  </IconButton>
}

// Says what follows from the cues, here and elsewhere.
view StageNotes(section: Section, staged: Staging) {
  live strays = staged.stray_exits.filter(exit => exit.section == section.id)

  on_stage = role_names(desk.play, staged.opening_of(section.id, desk.play.write_outs))

  <small class="muted on-stage">
    if on_stage.is_empty() {
      "It opens on an empty stage."
    } else {
      "It opens with {listing(on_stage)} on stage."
    }
    if section.kind is :act | :scene {
      " An entrance here lasts until the role exits, even in a later {section.kind.name}."
      " If they enter again first, or have no exit to come, it lasts no longer than this {section.kind.name}."
    }
  </small>
  for exit in @strays key exit.role {
    name = role_name(desk.play, exit.role)
    <small class="warning">
      if exit.has_entrance {
        "{name} would have left before this exit, so is counted as staying on for it."
      } else {
        "{name} exits without entering, so is counted as on stage for all of this {section.kind.name}."
      }
    </small>
  }
}

// It lists this section's write-outs, and any from further out that keep someone off here.
view WritingOut(section: Section, staged: Staging) {
  live on_stage = staged.cast_of(section.id, desk.play.write_outs)
  live cued = staged.cast_of(section.id, [])
  live path = desk.play.outline.path_to(section.id)
  live in_force = desk.play.write_outs.filter(
    it => it.section == section.id or (it.reaches(@path) and @cued.has(it.role))
  )

  <menus.Menu class="small write-out-menu" disabled={@on_stage.is_empty()}>
    view label() { <Icon name={icons.user_round_minus}/>"Write a role out" }
    for role in desk.play.roles.filter(it => @on_stage.has(it.id)) {
      <menus.MenuItem
        on.click={editing.perform(:write_out(WriteOut { role: role.id, section: section.id }))}
      >
        {role.name}
      </menus.MenuItem>
    }
  </menus.Menu>
  if not @in_force.is_empty() { <WriteOutList write_outs={@in_force}/> }
}
