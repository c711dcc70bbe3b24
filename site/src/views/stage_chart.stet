// When each role is on stage, in order of appearance.
import ../desk
import ../rules/doubling { Part }
import ../wording/names { player_name }
import ./chart { Chart, Lane }
import ./role_chip { RoleChip }

pub view StageChart() {
  live parts =
    desk.casting.parts.filter(part => not part.is_cut()).sorted_by(part => part.stints[0].first)

  if @parts.is_empty() {
    <p class="empty">"Nobody enters yet. Select a scene in the outline, and say who's in it."</p>
    return
  }
  <h2>"In order of appearance"</h2>
  <Chart label="Each role's evening">
    for part in @parts key part.role.id { <RoleLane part={part}/> }
  </Chart>
}

pub view RoleLane(part: Part) {
  <Lane parts={[part]}>
    <RoleChip part={part}/>
    match player_name(desk.production, part.role.id) {
      some(name) => <small class="actor muted end">{name}</small>
      none => <small class="actor danger end">"Nobody"</small>
    }
  </Lane>
}
