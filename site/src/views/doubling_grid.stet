// Every pair of roles, whether one actor could play both, and what would rescue a pair that fails.
import ../desk
import ../rules/doubling { Part, Verdict }
import ../rules/outline { RoleId }
import ../survey
import ./chart { Chart }
import ./pair_details { PairDetails }
import ./stage_chart { RoleLane }

live parts = desk.casting.parts.filter(part => not part.is_cut())
live rescuable = Set.of((survey.rescues else []).flat_map(rescue => rescue.gained))

pub view DoublingGrid() {
  var chosen = pair_to_begin_with()
  live first = @parts.first_where(part => part.role.id == @chosen?.0)
  live second = @parts.first_where(part => part.role.id == @chosen?.1)

  if @parts.size < 2 {
    <p class="empty">
      "Once two roles have entrances, this shows whether they can share an actor."
    </p>
    return
  }

  // A chosen role may since have been cut, and another then takes its place.
  a = @first else @parts[if @second == @parts[0] { 1 } else { 0 }]
  b = @second else @parts[if a == @parts[0] { 1 } else { 0 }]

  <header class="section-head">
    <hgroup>
      <h2>"Which roles can share an actor"</h2>
      <p>"Click a square to see why, and which moves would rescue that pairing."</p>
    </hgroup>
  </header>
  <div class="side-by-side">
    <div class="grid-frame">
      <Squares chosen={(a.role.id, b.role.id)} on.choose={@chosen = value}/>
      <Legend/>
    </div>
    <PairDetails a={a} b={b} choices={@parts} on.choose={@chosen = value}/>
  </div>
  <Chart label="The two roles' evenings"><RoleLane part={a}/><RoleLane part={b}/></Chart>
}

// A near miss for an uncovered role is what the director most needs to see.
fn pair_to_begin_with() -> (RoleId, RoleId)? {
  for a in desk.casting.uncovered() + @parts {
    b = @parts.first_where(other => doubling.verdict(a, other, 0) == :too_quick) else continue
    return (a.role.id, b.role.id)
  }

  none
}

view Squares(chosen: (RoleId, RoleId), on.choose: (RoleId, RoleId)) {
  <div class="squares">
    <div class="line">
      <span class="row-name"></span>
      for b in @parts key b.role.id {
        <span class="column-name" class.chosen={b.role.id == chosen.1}>{b.role.name}</span>
      }
    </div>
    for a in @parts key a.role.id {
      <div class="line">
        <span class="row-name" class.chosen={a.role.id == chosen.0}>{a.role.name}</span>
        for b in @parts key b.role.id {
          pair = (a.role.id, b.role.id)
          if a.role.id == b.role.id {
            <span class="square"></span>
          } else {
            <Square a={a} b={b} aria-pressed={pair == chosen} on.click={on.choose(pair)}/>
          }
        }
      </div>
    }
  </div>
}

// Tab skips the hundreds of squares, since the two selects beside them reach every pair.
view Square(a: Part, b: Part, ...button) {
  live verdict = doubling.verdict(a, b, desk.play.margin)
  live words = "{a.role.name} and {b.role.name}: {@verdict.label}"

  <button
    class="plain square verdict-{@verdict.name}"
    class.doubled={desk.casting.shared_actor(a.role.id, b.role.id) is not none}
    class.rescuable={
      @rescuable.has((a.role.id, b.role.id)) or @rescuable.has((b.role.id, a.role.id))
    }
    tabindex="-1"
    aria-label={@words}
    data-tip={@words}
    ...
  ></button>
}

view Legend() {
  <ul class="legend">
    for verdict in Verdict.all {
      <li><span class="square verdict-{verdict.name}"></span>{verdict.label}</li>
    }
    <li><span class="square verdict-easy doubled"></span>"Doubled now"</li>
    <li><span class="square verdict-too_quick rescuable"></span>"A move would rescue it"</li>
  </ul>
}
