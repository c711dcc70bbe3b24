// The figures that say how the production stands.
import ../desk
import ../rules/timing { clock }

pub view Summary() {
  live left = desk.casting.parts.count(part => not part.is_cut())
  live uncovered = desk.casting.uncovered().size

  <dl class="summary">
    <div>
      <dt>"Roles covered"</dt>
      <dd class.danger={@uncovered > 0}>"{@left - @uncovered} of {@left}"</dd>
    </div>
    <div><dt>"Actors"</dt><dd>"{desk.play.actors.size}"</dd></div>
    <div><dt>"Tight changes"</dt><dd>"{desk.production.tight_changes().size}"</dd></div>
    <div><dt>"Most on stage"</dt><dd>"{desk.casting.order.most_on_stage()}"</dd></div>
    <div><dt>"Whole evening"</dt><dd>{clock(desk.casting.order.length())}</dd></div>
  </dl>
}
