// Fitting the play to the company: the button, and the plan that it proposes.
import icons { Icon }
import ../editing
import ../planner
import ../rules/plan { Plan }
import ../rules/timing { clock }
import ../wording/names { write_out_name }
import ../wording/phrases { listing }

pub view FitPanel() {
  <div class="fit">
    <div class="row">
      <button class="small propose" on.click={planner.propose()}>
        <Icon name={icons.user_round_minus}/>"Fit to the company"
      </button>
      <p class="fit-status" role="status">
        match planner.fit {
          none if planner.is_working => { <span class="spinner"></span>"Looking for a plan…" }
          none => <span class="muted">"See which write-outs would cover every role."</span>
          some(:plan(plan))
            if plan.lines.is_empty() => "Another casting covers every role, with nobody written out."
          some(:plan(_)) => "These write-outs would cover every role that's left."
          some(:no_plan(roles)) => {
            names = listing(roles.map(role => role.name))
            "No plan was found. It couldn't cover {names}, and essential roles aren't written out."
          }
        }
      </p>
    </div>
    if planner.fit is some(:plan(plan)) { <PlanCard plan={plan}/> }
  </div>
}

view PlanCard(plan: Plan) {
  <div class="plan" role="group" aria-label="The plan">
    <ul>
      for line in plan.lines key (line.write_out.role, line.write_out.section) {
        <li>
          <span>{write_out_name(plan.before.play, line.write_out)}</span>
          <span class="number">{clock(line.time_lost)}</span>
        </li>
      }
    </ul>
    <div class="row">
      <strong class="total">"{clock(plan.time_lost())} of stage time is lost in all."</strong>
      <div class="row end">
        <button class="small" on.click={planner.withdraw()}>"Dismiss"</button>
        <button class="small primary" on.click={editing.apply(plan)}>"Apply"</button>
      </div>
    </div>
  </div>
}
