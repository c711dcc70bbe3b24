// The proposed casting: who plays what, what's left over, and where the changes are tight.
import ../desk
import ../rules/doubling { Part }
import ../rules/timing { clock }
import ../wording
import ./chart { Chart, Lane, costume }

pub view CastingBoard() {
  <Chart label="Each actor's evening">
    for actor in desk.play.actors {
      <CastLane name={actor.name} parts={desk.casting.parts_for(actor.id)}/>
    }
    for part in desk.casting.uncovered() key part.role.id {
      <CastLane name="Nobody" parts={[part]} is_uncovered/>
    }
  </Chart>
  <TightChanges/>
}

view CastLane(name: Str, parts: [Part], is_uncovered: Bool = false) {
  <Lane parts={parts}>
    <strong class="actor" class.danger={is_uncovered}>{name}</strong>
    <div class="roles">
      for part in parts key part.role.id {
        <span class="role-chip">
          <span class="swatch costume-{costume(part.role.id)}"></span>{part.role.name}
        </span>
      }
      if parts.is_empty() { <small class="muted">"No role"</small> }
    </div>
  </Lane>
}

view TightChanges() {
  live tight = desk.production.tight_changes()

  <section class="stack">
    <h2>"Tight changes"</h2>
    if @tight.is_empty() {
      <p class="muted">
        "There are none. Every change has at least {clock(desk.play.margin)} to spare."
      </p>
    }
    <ul class="list tight-changes">
      for (actor, change) in @tight key (actor.id, change.entrance.first) {
        <li>
          <div>
            "{actor.name}, from {change.from.name} to {change.into.name}"
            <small>
              "{wording.allowance(change)}, before {wording.mention_slot(desk.production, change.entrance.first)}"
            </small>
          </div>
          <span class="badge warning">"{clock(change.spare())} to spare"</span>
        </li>
      }
    </ul>
  </section>
}
