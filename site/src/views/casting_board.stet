// The proposed casting: who plays what, what's left over, and where the changes are tight.
import icons { Icon }
import widgets/toasts
import ../desk
import ../editing
import ../rules/doubling { Part }
import ../rules/timing { clock }
import ../wording/phrases { allowance, listing }
import ../wording/sections { mention_slot }
import ./chart { Chart, Lane }
import ./entry_fields { TimeField }
import ./role_chip { RoleChip }
import ./stray_exits { StrayExits }
import ./uncovered { UncoveredNotice, WhyUncovered }
import ./write_outs { WriteOuts }

// `on.inspect` says that a section has been selected for the sake of its details.
pub view CastingBoard(on.inspect) {
  if desk.casting.parts.all(part => part.is_cut()) {
    <BareStage/>
  } else {
    <UncoveredNotice on.inspect={on.inspect()}/>
    <Proposal/>
    <TightChanges/>
  }
  <WriteOuts/>
  <StrayExits on.select={on.inspect()}/>
}

view BareStage() {
  <div class="empty">
    <Icon name={icons.drama}/>
    <h2>"The stage is bare"</h2>
    <p>
      "Add a scene to the outline, and type who enters. Then list your actors under Company, and a casting will appear here."
    </p>
  </div>
}

view Proposal() {
  live word_lengths =
    desk.play.actors.flat_map(actor => actor.name.split(' ').list().map(word => word.char_count()))

  <section class="stack proposal" style.--longest-word="{@word_lengths.max() else 0}">
    <header class="section-head">
      <hgroup>
        <h2>"Proposed casting"</h2>
        <p>
          "Click a role's name to pin it. A dotted line is the time that a costume change takes."
        </p>
      </hgroup>
      <button
        class="small"
        data-tip="Keep the pins, and share out the other roles from scratch"
        on.click={recast()}
      >
        <Icon name={icons.shuffle}/>"Recast"
      </button>
    </header>
    <Chart label="Each actor's evening">
      for actor in desk.play.actors {
        <CastLane name={actor.name} parts={desk.casting.parts_for(actor.id)}/>
      }
      for part in desk.casting.uncovered() key part.role.id {
        <CastLane name="Nobody" parts={[part]} is_uncovered/>
      }
    </Chart>
    <Leftovers/>
  </section>
}

fn recast() {
  before = copy desk.play.proposal
  editing.perform(:forget_proposal)
  if desk.play.proposal == before { toasts.show("Starting from scratch gives the same casting.") }
}

view CastLane(name: Str, parts: [Part], is_uncovered: Bool = false) {
  <Lane parts={parts}>
    <strong class="actor" class.danger={is_uncovered}>{name}</strong>
    <div class="roles">
      for part in parts key part.role.id {
        <RoleChip part={part}/>
      }
      if parts.is_empty() { <small class="muted">"No role"</small> }
    </div>
  </Lane>
}

view Leftovers() {
  live cut = desk.casting.parts.filter(part => part.is_cut()).map(part => part.role.name)

  if not desk.play.actors.is_empty() {
    for part in desk.casting.uncovered() key part.role.id { <WhyUncovered part={part}/> }
  }
  if not @cut.is_empty() {
    <p class="muted">"Never on stage, so not cast: {listing(@cut)}."</p>
  }
}

view TightChanges() {
  live tight = desk.production.tight_changes()

  <section class="stack">
    <header class="section-head">
      <hgroup><h2>"Tight changes"</h2></hgroup>
      <label class="margin">
        "Tight if the time to spare is under"
        <TimeField seconds={desk.play.margin} on.set={editing.perform(:set_margin(value))}/>
      </label>
    </header>
    if @tight.is_empty() {
      <p class="muted">
        "There are none. Every change has at least {clock(desk.play.margin)} to spare."
      </p>
    }
    <ul class="list tight-changes">
      for (actor, change) in @tight key (actor.id, change.entrance.first) {
        <li>
          <div>
            "{actor.name}, from {change.from.name} to {change.into.name}"
            <small>
              "{allowance(change)}, before {mention_slot(desk.production, change.entrance.first)}"
            </small>
          </div>
          <span class="badge warning">"{clock(change.spare())} to spare"</span>
        </li>
      }
    </ul>
  </section>
}
