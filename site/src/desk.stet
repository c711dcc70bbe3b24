// The play that's open and the one that was last replaced. Every
// edit goes through `perform`, or for a plan through `apply`, or for a swap through `swap_roles`.
import widgets/toasts
import ./history
import ./question { Question }
import ./rules/casting { PinClash }
import ./rules/company { Actor, Role }
import ./rules/plan { Plan }
import ./rules/play { Edit, Play }
import ./rules/production { Production, revise }
import ./rules/shelf { Shelf, new_play }
import ./rules/swap
import ./sample { sample_play }
import ./store
import ./wording/names { play_name }
import ./wording/notices
import ./wording/phrases { listing }
import ./wording/questions

pub live production = Production(store.open_play) catch _ { panic("a saved play's pins agree") }
pub live play = @production.play
pub live casting = @production.casting
pub live shelf = Shelf { open: @play, kept: store.kept_play }

pub fn perform(change: Edit) { perform_all([change]) }

// Makes the edits as one step. If two pins would then clash, it's for the director to give one up,
// and nothing changes unless they do.
pub action perform_all(wanted: List<Edit>) {
  queue if running

  var edits = copy wanted
  loop {
    clash = attempt(edits) else return
    edits.push(await ask_to_unpin(copy @play, clash, questions.not_done(@play, wanted)) else return)
  }
}

// Returns the edit that gives up one of the two pins, if the director agrees to it.
fn ask_to_unpin(about: Play, clash: PinClash, not_done: Str) -> Edit? {
  role = clash.role_to_unpin(about.pins)
  is_agreed = await confirm(Question {
    title: "One actor couldn't play both {clash.first.role.name} and {clash.second.role.name}",
    detail: questions.pin_clash(about, clash),
    accept: "Unpin {role.name} and go on",
    decline: "Leave things as they are",
    not_done,
  })

  if is_agreed { :set_pin(role.id, none) } else { none }
}

// Removes a role or an actor. Any pins on `roles` have to go too, so it asks about those first.
pub action remove(name: Text, removal: Edit, roles: List<Role>) {
  skip if running

  pinned = roles.filter(role => @play.pins.has(role.id))
  if not pinned.is_empty() {
    is_agreed = await confirm(Question {
      title: "Remove {name}?",
      detail: "That also unpins {listing(pinned.map(role => role.name))}.",
      accept: "Remove",
      not_done: questions.not_done(@play, [removal]),
      is_destructive: true,
    })

    if not is_agreed { return }
  }

  perform_all(pinned.map(role => Edit.set_pin(role.id, none)) + [removal])
}

// Asks the director a question. A yes counts only for the play that it was asked about, since in
// any other the same edit could take away a different pin.
pub fn confirm(asked: Question) -> Bool {
  asked_about = copy @shelf
  if not await question.ask(asked) { return false }
  is_still(asked_about)
}

// Whether those are still the plays. If they aren't, it tells the director.
fn is_still(expected: Shelf) -> Bool {
  store.read_again()
  if @shelf == expected { return true }
  toasts.show("Nothing was done, since the play has been changed in another tab.", kind: :warning)
  false
}

fn is_still_open(expected: Play) -> Bool { is_still(@shelf.with_open(expected)) }

fn attempt(edits: [Edit]) -> PinClash? {
  store.read_again()
  revised = revise(@play, edits) catch clash { return clash }
  announce_and_commit(revised)
  none
}

// Takes the plan's own casting, since another search might not cover every role.
pub fn apply(plan: Plan) {
  if is_still_open(plan.before.play) { announce_and_commit(plan.after) }
}

// The menu showed each actor's roles, so a choice counts only for the play that was on the screen.
pub fn swap_roles(a: Actor, b: Actor) {
  if not is_still_open(@play) { return }

  swapped = swap.swap_roles(@production, a.id, b.id) catch refusal {
    reason = notices.swap_refusal(@play, refusal)
    toasts.show("{a.name} and {b.name} can't swap. {reason}", kind: :warning, duration: 10s)
    return
  }

  if swapped.play == @play {
    toasts.show("Neither {a.name} nor {b.name} has a role to swap.")
    return
  }

  toasts.show("{a.name} and {b.name} have swapped roles.")
  history.commit_open(swapped.play)
}

fn announce_and_commit(next: Production) {
  if notices.recasting(@production, next) is some(news) { toasts.show(news) }
  history.commit_open(next.play)
}

// Puts a play in place of this one, and returns true, if the director agrees. If its pins clash,
// nothing changes until they've been settled.
pub fn replace_with(wanted: Play) -> Bool {
  // A file may not have been cast yet, and it's compared with the other plays as it will open.
  var next = (Production(copy wanted).play) catch _ { wanted }
  fate = @shelf.fate(next, [new_play(), sample_play()], store.has_room_for(next, @play))
  is_agreed = await confirm(Question {
    title: "Replace the play that's open?",
    detail: questions.fate(@play, fate),
    accept: "Replace it",
    not_done: "{play_name(@play)} wasn't replaced.",
    is_destructive: fate is :lost | :kept(some(_)),
  })

  if not is_agreed { return false }

  loop {
    opened = Production(copy next) catch clash {
      not_done = "{play_name(next)} wasn't opened."
      next.apply(await ask_to_unpin(next, clash, not_done) else return false)
      continue
    }

    history.commit(@shelf.replaced(opened.play, fate))
    return true
  }
}
