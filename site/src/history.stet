// Undo and Redo. Every change is saved through `commit`, as one step.
import extra/undo
import ./desk
import ./rules/play { Play }
import ./rules/shelf { Shelf }
import ./store

// A step has both plays, or undoing "Bring back" would leave the one that came back nowhere.
var steps = undo.History<Shelf>.new(max_steps: 200)

pub live can_undo = @steps.can_undo()
pub live can_redo = @steps.can_redo()

pub fn commit(next: Shelf) {
  before = copy desk.shelf
  if next != before and store.save(next) { @steps.record(before) }
}

// Commits a change to the open play alone.
pub fn commit_open(play: Play) { commit(desk.shelf.with_open(play)) }

pub fn step_back() {
  store.read_again()
  var restored = copy desk.shelf
  if @steps.undo(edit restored) and not store.save(restored) { @steps.redo(edit restored) }
}

pub fn step_forward() {
  store.read_again()
  var restored = copy desk.shelf
  if @steps.redo(edit restored) and not store.save(restored) { @steps.undo(edit restored) }
}

// Undo would erase another tab's work, so a change from there ends the history.
pub fn forget() { @steps.clear() }
