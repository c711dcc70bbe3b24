// The roles, with how long each costume takes, whether it's essential, and who shouldn't be offered
// it.
import fields
import icons { Icon }
import extra/data_table
import widgets/menus
import ../desk
import ../editing
import ../rules/company { Role }
import ../rules/doubling { Part }
import ../rules/play { RoleEdit }
import ../rules/production { Production }
import ../rules/timing { clock }
import ../rules/write_out { WriteOut }
import ../wording/names { actor_name, player_name }
import ../wording/phrases { listing }
import ./entry_fields { AddNames, NameField, TimeField }
import ./icon_button { IconButton }

data RoleRow { id: Int, name: Text, change: Int, stage_time: Int, actor: Text, is_essential: Bool }
pub RoleRow is fields.Fields

live rows = desk.casting.parts.map(part => RoleRow {
  id: part.role.id,
  name: part.role.name,
  change: part.role.change,
  stage_time: part.stage_time(),
  actor: played_by(desk.production, part),
  is_essential: part.role.is_essential,
})

fn played_by(production: Production, part: Part) -> Text {
  if part.is_cut() {
    pinned = part.pin else return "Never on stage"
    return "Never on stage (pinned to {actor_name(production.play, pinned)})"
  }

  player = player_name(production, part.role.id) else return "Uncovered"
  if part.pin is none { player } else { "{player} (pinned)" }
}

live columns = [
  data_table.column("name", "Role"),
  data_table.column("change", "Costume change", width: 140),
  data_table.column("stage_time", "Stage time", width: 100),
  data_table.column("actor", "Played by"),
  data_table.column("is_essential", "Essential", width: 90),
  data_table.column("ruled_out", "Never propose", width: 108, has_data: false),
  data_table.column("written_out", "Whole play", width: 100, has_data: false),
  data_table.actions_column("Delete"),
]

pub view RolesTable() {
  live table = data_table.table(@rows, row => "{row.id}", @columns, is_paged: false)

  <header class="section-head">
    <hgroup>
      <h2>"Roles and costumes"</h2>
      <p>
        "A costume change is the time that it takes to get into this role from any other. "
        "An essential role is cast ahead of the rest."
      </p>
    </hgroup>
    <AddNames
      label="New roles"
      example="Nurse, Second Gravedigger"
      taken={@rows.map(row => row.name)}
      on.add={editing.perform_all(value.map(name => :add_role(name)))}
    />
  </header>
  <data_table.Table
    table={@table}
    label="All roles"
    class="roles in-pane"
    empty="There are no roles yet. Add some here, or type their names into a scene's entrances."
  >
    view cell(row, field) {
      role = desk.play.role(row.id) else return
      match field {
        "name" => <RoleName role={role}/>
        "change" => <ChangeTime role={role}/>
        "stage_time" => <span class="stage-time">{clock(row.stage_time)}</span>
        "actor" => <span class="player">{row.actor}</span>
        "is_essential" => <Essential role={role}/>
        "ruled_out" => <RuledOut role={role}/>
        "written_out" => <WriteOutButton role={role}/>
        else => <DeleteButton role={role}/>
      }
    }
  </data_table.Table>
}

fn change(role: Role, detail: RoleEdit) { editing.perform(:change_role(role.id, detail)) }

view RoleName(role: Role) {
  live others = desk.play.roles.filter(other => other.id != role.id).map(other => other.name)

  <NameField
    class="role-name"
    aria-label="Name of {role.name}"
    name={role.name}
    others={@others}
    on.rename={change(role, :name(value))}
  />
}

view ChangeTime(role: Role) {
  <TimeField
    class="change-time"
    aria-label="Costume change for {role.name}"
    seconds={role.change}
    on.set={change(role, :change(value))}
  />
}

view Essential(role: Role) {
  <input
    type="checkbox"
    aria-label="{role.name} is essential"
    checked={role.is_essential}
    on.change={change(role, :is_essential(checked))}
  />
}

view RuledOut(role: Role) {
  live names = desk.play.actors.filter(it => role.ruled_out.has(it.id)).map(it => it.name)

  <menus.Menu class="ghost small" aria-label="Never propose for {role.name}">
    view label() {
      match @names.size {
        0 => "–"
        1 | 2 => "{listing(@names)}"
        else => "{@names.size} actors"
      }
      <Icon name={icons.chevron_down}/>
    }
    for actor in desk.play.actors {
      is_out = role.ruled_out.has(actor.id)
      <menus.CheckboxItem
        checked={is_out}
        on.click={change(role, :is_ruled_out(actor.id, not is_out))}
      >
        {actor.name}
      </menus.CheckboxItem>
    }
  </menus.Menu>
}

view WriteOutButton(role: Role) {
  live whole = WriteOut { role: role.id }
  live is_out = desk.play.write_outs.has(@whole)
  live verb = if @is_out { "Restore" } else { "Write out" }

  <button
    class="small"
    aria-label="{@verb} {role.name}"
    on.click={editing.perform(if @is_out { :restore(@whole) } else { :write_out(@whole) })}
  >
    {@verb}
  </button>
}

view DeleteButton(role: Role) {
  <IconButton
    label="Delete {role.name}"
    on.click={editing.remove(role.name, :remove_role(role.id), [role])}
  >
    <Icon name={icons.trash_2}/>
  </IconButton>
}
