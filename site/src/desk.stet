// The play that's open, which is saved in the browser. Every edit goes through `perform`, or for a
// plan through `apply`, or for a swap through `swap_roles`.
import storage
import extra/undo
import widgets/toasts
import ./question { Question }
import ./rules/casting { PinClash }
import ./rules/company { Actor, Role }
import ./rules/plan { Plan }
import ./rules/play { Edit, Play }
import ./rules/production { Production, revise }
import ./rules/saving
import ./rules/swap
import ./sample { sample_play }
import ./wording

var history = undo.History<Play>.new(max_steps: 200)

// Undo would erase another tab's work, so a change from there ends the history.
live store = storage.slot(
  "play",
  sample_play(),
  from_text: saving.read,
  area: :unsent,
  on.outside_change: @history.clear(),
)

pub live production = Production(@store.value) catch _ { panic("a saved play's pins agree") }
pub live play = @production.play
pub live casting = @production.casting
pub live is_save_unreadable = @store.is_unreadable
pub live can_undo = @history.can_undo()
pub live can_redo = @history.can_redo()

// The text of a save that couldn't be read. The slot sets it aside before saving over it.
pub var unread_save: Text? = none

task find_unread_save {
  restart on @store.value, @store.is_unreadable

  @unread_save = Storage.get(:unsent, if @store.is_unreadable { "play" } else { "play.unread" })
}

pub fn perform(change: Edit) { perform_all([change]) }

// Makes the edits as one step. If two pins would then clash, it's for the director to give one up,
// and nothing changes unless they do.
pub action perform_all(wanted: List<Edit>) {
  queue if running

  var edits = copy wanted
  loop {
    clash = attempt(edits) else return
    edits.push(await ask_to_unpin(copy @play, clash, wording.not_done(@play, wanted)) else return)
  }
}

// Returns the edit that gives up one of the two pins, if the director agrees to it.
fn ask_to_unpin(about: Play, clash: PinClash, not_done: Str) -> Edit? {
  role = clash.role_to_unpin(about.pins)
  is_agreed = await confirm(Question {
    title: "One actor couldn't play both {clash.first.role.name} and {clash.second.role.name}",
    detail: wording.pin_clash(about, clash),
    accept: "Unpin {role.name} and go on",
    decline: "Leave things as they are",
    not_done,
  })

  if is_agreed { :set_pin(role.id, none) } else { none }
}

// Removes a role or an actor. Any pins on `roles` have to go too, so it asks about those first.
pub action remove(name: Text, removal: Edit, roles: List<Role>) {
  skip if running

  pinned = roles.filter(role => @play.pins.has(role.id))
  if not pinned.is_empty() {
    is_agreed = await confirm(Question {
      title: "Remove {name}?",
      detail: "That also unpins {wording.listing(pinned.map(role => role.name))}.",
      accept: "Remove",
      not_done: wording.not_done(@play, [removal]),
      is_destructive: true,
    })

    if not is_agreed { return }
  }

  perform_all(pinned.map(role => Edit.set_pin(role.id, none)) + [removal])
}

// Asks the director a question. A yes counts only for the play that it was asked about, since in
// any other the same edit could take away a different pin.
pub fn confirm(asked: Question) -> Bool {
  asked_about = copy @play
  if not await question.ask(asked) { return false }
  is_still(asked_about)
}

// Whether that's still the play. If it isn't, it tells the director.
fn is_still(expected: Play) -> Bool {
  @store.read_again()
  if @play == expected { return true }
  toasts.show("Nothing was done, since the play has been changed in another tab.", kind: :warning)
  false
}

fn attempt(edits: [Edit]) -> PinClash? {
  @store.read_again()
  revised = revise(@play, edits) catch clash { return clash }
  announce_and_keep(revised)
  none
}

// Takes the plan's own casting, since another search might not cover every role.
pub fn apply(plan: Plan) {
  if is_still(plan.before.play) { announce_and_keep(plan.after) }
}

// The menu showed each actor's roles, so a choice counts only for the play that was on the screen.
pub fn swap_roles(a: Actor, b: Actor) {
  if not is_still(copy @play) { return }

  swapped = swap.swap_roles(@production, a.id, b.id) catch refusal {
    reason = wording.swap_refusal(@play, refusal)
    toasts.show("{a.name} and {b.name} can't swap. {reason}", kind: :warning, duration: 10s)
    return
  }

  if swapped.play == @play {
    toasts.show("Neither {a.name} nor {b.name} has a role to swap.")
    return
  }

  toasts.show("{a.name} and {b.name} have swapped roles.")
  keep(swapped)
}

fn announce_and_keep(next: Production) {
  if wording.recasting(@production, next) is some(news) { toasts.show(news) }
  keep(next)
}

// Puts a play in place of this one. If its pins clash, nothing changes until they've been settled.
pub action open(wanted: Play) {
  skip if running

  var next = copy wanted
  loop {
    opened = Production(copy next) catch clash {
      next.apply(
        await ask_to_unpin(next, clash, "{wording.title(next)} wasn't opened.") else return
      )
      continue
    }

    keep(opened)
    return
  }
}

// Saves a play, as a step that can be undone.
fn keep(next: Production) {
  if next.play == @play { return }
  @history.record(@play)
  @store.set(next.play)
}

pub fn step_back() {
  @store.read_again()
  var restored = copy @play
  if @history.undo(edit restored) { @store.set(restored) }
}

pub fn step_forward() {
  @store.read_again()
  var restored = copy @play
  if @history.redo(edit restored) { @store.set(restored) }
}
