// The outline, where sections are added, dragged about and cut.
import icons { Icon }
import extra/tree_view
import extra/tree_view/movable
import extra/viewers/trees
import widgets/toasts
import ../desk
import ../editing
import ../rules/outline { Kind, Outline, Place, Section, SectionId }
import ../rules/timing { clock }
import ../rules/write_out
import ../selection
import ../wording/names { role_name, role_names }
import ../wording/phrases { listing }
import ../wording/sections
import ./icon_button { IconButton }
import ./inspector { Inspector }

live content = tree_of(desk.play.outline)

fn tree_of(outline: Outline) -> trees.Tree {
  trees.from_records(
    outline.sections,
    section => trees.Item {
      id: "{section.id}",
      label: sections.name(outline, section),
      is_branch: section.kind is :act | :scene,
      starts_open: true,
    },
    section => section.parent.map(id => "{id}"),
  )
}

fn section_id(row_id: Str) -> SectionId { row_id.to_int() else panic("a row's id is a section's") }

fn move_row(move: movable.Move) {
  section = copy (desk.play.outline.find(section_id(move.id)) else return)
  place = Place {
    parent: move.parent.map(id => section_id(id)),
    before: move.before.map(id => section_id(id)),
  }

  if desk.play.outline.accepts(place.parent, section.kind) {
    editing.perform(:move_section(section.id, place))
  } else {
    toasts.show(section.kind.home, kind: :warning)
  }
}

pub view OutlinePane() {
  live selected_row: Text? = selection.id.map(id => "{id}")
  live tree = tree_view.tree(
    @content,
    selected: @selected_row,
    selects_branches: true,
    on.select: selection.select(section_id(value)),
  )

  <aside class="outline" aria-label="The script">
    <header>
      <h2>"Outline"</h2>
      <div class="adders">
        for kind in Kind.all { <AddButton kind={kind}/> }
      </div>
    </header>
    if desk.play.outline.sections.is_empty() {
      <p class="empty rows">"Add an act or a scene to begin."</p>
    } else {
      <movable.Movable
        class="rows"
        tree={@tree}
        label="Acts, scenes and passages"
        on.move={move_row(value)}
      >
        view text(row) {
          if desk.play.outline.find(section_id(row.id)) is some(section) {
            <RowText section={section}/>
          }
        }
        view buttons(row) {
          if desk.play.outline.find(section_id(row.id)) is some(section) {
            <CutButton section={section} name={row.label}/>
          }
        }
      </movable.Movable>
      if selection.section is some(section) {
        <Inspector key={section.id} section={section}/>
      } else {
        <p class="hint">"Click a row for its entrances and exits. Drag it to move it."</p>
      }
    }
  </aside>
}

view AddButton(kind: Kind) {
  live place = desk.play.outline.place_for(kind, selection.id else last_top_section())

  fn add() {
    id = desk.play.free_id()
    editing.perform(:add_section(kind, @place else return))
    selection.select(id)
    Window.focus("section-title")
  }

  <button class="small" aria-label="Add {kind.name}" disabled={@place is none} on.click={add()}>
    <Icon name={icons.plus}/>{kind.label}
  </button>
}

fn last_top_section() -> SectionId? { desk.play.outline.children(none).last()?.id }

view RowText(section: Section) {
  live span = desk.casting.order.span_of(section.id)
  live has_lead_in = section.length > 0 and not desk.play.outline.children(section.id).is_empty()

  <span
    class="entry kind-{section.kind.name}"
    class.left-out={desk.play.outline.is_left_out(section.id)}
  >
    if section.kind == :intermission { <Icon name={icons.coffee}/> }
    if section.kind is :act | :scene and not section.title.is_blank() {
      <span class="entry-number">{sections.number(desk.play.outline, section)}</span>
    }
    <span class="entry-name">{sections.name(desk.play.outline, section)}</span>
    if section.kind == :passage and section.title.is_blank() and not section.enters.is_empty() {
      <Entrances section={section}/>
    }
    <WriteOutMark section={section}/>
    if @has_lead_in and @span is not none {
      <span class="entry-lead-in">"{clock(section.length)} lead-in"</span>
    }
    <span class="entry-time">
      if @span is some(span) { {clock(span.length())} } else { "cut" }
    </span>
  </span>
}

// An entrance is struck through if its role is written out there.
view Entrances(section: Section) {
  live names = role_names(desk.play, section.enters)
  live path = desk.play.outline.path_to(section.id)
  live made = write_out.remaining(section.enters, @path, desk.play.write_outs)

  <span class="entry-cues" data-tip="Enter {listing(@names)}">
    for index, role in section.enters key role {
      if index == 0 { "Enter " } else { ", " }
      if @made.has(role) { {@names[index]} } else { <del>{@names[index]}</del> }
    }
  </span>
}

view WriteOutMark(section: Section) {
  live names = desk.play.write_outs
    .filter(it => it.section == section.id)
    .map(it => role_name(desk.play, it.role))

  if @names.is_empty() { return }

  words = "Without {listing(@names)}"

  <span class="entry-without" role="img" aria-label={words} data-tip={words}>
    <Icon name={icons.user_round_minus}/>
  </span>
}

view CutButton(section: Section, name: Str) {
  live verb = if section.is_cut { "Restore" } else { "Cut" }

  <IconButton
    label="{@verb} {name}"
    on.click={editing.perform(:change_section(section.id, :is_cut(not section.is_cut)))}
  >
    <Icon name={if section.is_cut { icons.rotate_ccw } else { icons.scissors }}/>
  </IconButton>
}
