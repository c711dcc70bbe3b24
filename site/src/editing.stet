// Changes to the open play. Each goes through `perform_all`, or for a plan through `apply`, or for
// a swap through `swap_roles`.
import widgets/toasts
import ./consent
import ./desk
import ./history
import ./rules/casting { PinClash }
import ./rules/company { Actor, Role }
import ./rules/plan { Plan }
import ./rules/play { Edit }
import ./rules/production { Production, revise }
import ./rules/swap
import ./store
import ./wording/notices
import ./wording/questions

pub fn perform(change: Edit) { perform_all([change]) }

// Makes the edits as one step. If two pins would then clash, it's for the director to give one up,
// and nothing changes unless they do.
pub action perform_all(wanted: List<Edit>) {
  queue if running

  var edits = copy wanted
  loop {
    clash = attempt(edits) else return
    not_done = questions.not_done(desk.play, wanted)
    edits.push(await consent.ask_to_unpin(copy desk.play, clash, not_done) else return)
  }
}

fn attempt(edits: [Edit]) -> PinClash? {
  store.read_again()
  revised = revise(desk.play, edits) catch clash { return clash }
  announce_and_commit(revised)
  none
}

// Removes a role or an actor. Any pins on `roles` have to go too, so it asks about those first.
pub action remove(name: Text, removal: Edit, roles: List<Role>) {
  skip if running

  pinned = roles.filter(role => desk.play.pins.has(role.id))
  if not pinned.is_empty() {
    if not await consent.confirm(questions.remove(desk.play, name, removal, pinned)) { return }
  }

  perform_all(pinned.map(role => Edit.set_pin(role.id, none)) + [removal])
}

// Takes the plan's own casting, since another search might not cover every role.
pub fn apply(plan: Plan) {
  if desk.is_still_open(plan.before.play) { announce_and_commit(plan.after) }
}

// The menu showed each actor's roles, so a choice counts only for the play that was on the screen.
pub fn swap_roles(a: Actor, b: Actor) {
  if not desk.is_still_open(desk.play) { return }

  swapped = swap.swap_roles(desk.production, a.id, b.id) catch refusal {
    reason = notices.swap_refusal(desk.play, refusal)
    toasts.show("{a.name} and {b.name} can't swap. {reason}", kind: :warning, duration: 10s)
    return
  }

  if swapped.play == desk.play {
    toasts.show("Neither {a.name} nor {b.name} has a role to swap.")
    return
  }

  toasts.show("{a.name} and {b.name} have swapped roles.")
  history.commit_open(swapped.play)
}

fn announce_and_commit(next: Production) {
  if notices.recasting(desk.production, next) is some(news) { toasts.show(news) }
  history.commit_open(next.play)
}
