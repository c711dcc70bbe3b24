// The evening from left to right, with a lane for each actor or role.
import icons { Icon }
import ../desk
import ../rules/doubling { Change, Part }
import ../rules/outline { RoleId }
import ../rules/running_order { Span }
import ../selection
import ../wording/phrases { allowance, times }
import ../wording/sections

fn percent(seconds: Int) -> F64 {
  100.0 * F64(seconds) / F64(max(desk.casting.order.length(), 1))
}

// Returns the end of the name of the role's `costume-` class.
pub fn costume(role: RoleId) -> Literal {
  actor = desk.casting.actor_of(role) else return "none"
  names: [Literal; 6] = ["0", "1", "2", "3", "4", "5"]
  names[
    (desk.casting.parts_for(actor).find_where(part => part.role.id == role) else 0) % names.size
  ]
}

pub view Chart(label: Str, children: view()) {
  // A long play scrolls sideways, so that its scenes stay wide enough to read.
  live scenes = desk.play.outline.sections.count(section => section.kind == :scene)

  <div class="chart-frame">
    <div class="chart" style.--scenes="{@scenes}" role="group" aria-label={label}>
      <Ruler/>
      children()
      <Axis/>
    </div>
  </div>
}

// Names the acts and scenes along the top, and rules their edges down behind the lanes.
view Ruler() {
  <div class="ruler">
    outline = desk.play.outline
    for section in outline.sections {
      span = desk.casting.order.span_of(section.id) else continue
      <div
        class="band band-{section.kind.name}"
        class.selected={selection.id == section.id}
        style.left="{percent(span.start)}%"
        style.width="{percent(span.length())}%"
      >
        name = sections.name(outline, section)
        if section.kind != :passage {
          <button
            class="plain band-name"
            tabindex="-1"
            aria-label="Select {name}"
            data-tip="{name}, {times(span)}"
            on.click={selection.select(section.id)}
          >
            if section.kind == :scene { {sections.number(outline, section)} } else { {name} }
          </button>
        }
      </div>
    }
  </div>
}

view Axis() {
  live minutes = desk.casting.order.length() / 60
  live step =
    [1, 2, 5, 10, 15, 30].first_where(it => @minutes / it < 8) else (@minutes / 480 + 1) * 60

  <div class="axis" aria-hidden="true">
    for mark in 0..=@minutes / @step {
      <span style.left="{percent(mark * @step * 60)}%">"{mark * @step}′"</span>
    }
  </div>
}

pub view Lane(parts: [Part], children: view(), ...div) {
  <div class="lane" ...>
    <div class="lane-label">children()</div>
    <div class="track">
      for (role, stint) in doubling.appearances(parts) key (role.id, stint.first) {
        span = Span { start: stint.start, end: stint.end }
        <div
          class="stint costume-{costume(role.id)}"
          role="img"
          aria-label="{role.name}, {times(span)}"
          data-tip="{role.name}, {times(span)}"
          style.left="{percent(span.start)}%"
          style.width="{percent(span.length())}%"
        >
          <span>{role.name}</span>
        </div>
      }
      for change in doubling.changes(parts) key change.entrance.first {
        <ChangeMark change={change}/>
      }
    </div>
  </div>
}

// The line is as long as the change takes, so the gap after it is the time to spare.
view ChangeMark(change: Change) {
  <div
    class="changing"
    style.left="{percent(change.exit.end)}%"
    style.width="{percent(change.into.change)}%"
  ></div>
  if change.verdict(desk.play.margin) == :tight {
    words = "{change.from.name} to {change.into.name}: {allowance(change)}"
    <div
      class="tight-mark"
      role="img"
      aria-label={words}
      data-tip={words}
      style.left="{percent(change.exit.end + change.time_off() / 2)}%"
    >
      <Icon name={icons.zap}/>
    </div>
  }
}
