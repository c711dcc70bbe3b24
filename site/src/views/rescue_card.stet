// A move that the page suggests, with a sketch of it and a button that makes it.
import ../desk
import ../editing
import ../rules/outline { Outline }
import ../rules/rescue { Move, Rescue }
import ../wording/sections { mention }

// `children` says what the move would do.
pub view RescueCard(rescue: Rescue, children: view()) {
  live instruction = instruction_for(desk.play.outline, rescue.move)

  <li class="rescue">
    <strong class="instruction">{@instruction}</strong>
    <Sketch rescue={rescue}/>
    <small class="outcome">children()</small>
    <button
      class="small"
      aria-label={@instruction}
      on.click={editing.perform(:move_section(rescue.move.section, rescue.move.place))}
    >
      "Move"
    </button>
  </li>
}

// Returns "Move “Gate” before “Tower”".
fn instruction_for(outline: Outline, move: Move) -> Text {
  start = "Move {mention(outline, move.section)}"
  home = move.place.parent.map(act => mention(outline, act))
  next = move.place.before else return "{start} to the end of {home else "the play"}"
  "{start} before {mention(outline, next)}"
}

const sketch_width = 240.0

fn x_of(seconds: Int) -> F64 {
  sketch_width * F64(seconds) / F64(max(desk.casting.order.length(), 1))
}

// The evening as a strip of scenes, with an arrow from the one that moves to where it goes.
view Sketch(rescue: Rescue) {
  live from = x_of(rescue.from.start + rescue.from.length() / 2)
  live to = x_of(rescue.to)

  <svg viewBox="-4 0 248 28" aria-hidden="true">
    for section in desk.play.outline.sections {
      if section.kind is :act | :passage { continue }
      span = desk.casting.order.span_of(section.id) else continue
      <rect
        class="block-{section.kind.name}"
        class.moved={section.id == rescue.move.section}
        x={x_of(span.start)}
        y="17"
        width={x_of(span.length())}
        height="10"
        rx="2"
      />
    }
    <path class="arc" d="M{@from} 17 C{@from} 0 {@to} 0 {@to} 12"/>
    <path class="arrowhead" d="M{@to} 17 l-3.5 -6 h7 z"/>
  </svg>
}
