// Putting another play in place of the open one, which is then kept if it's worth keeping.
import ./consent
import ./desk
import ./history
import ./rules/play { Play }
import ./rules/production { Production }
import ./rules/shelf { new_play }
import ./sample { sample_play }
import ./store
import ./wording/questions

// Returns true if the director agrees. If the play's pins clash, nothing changes until they've been
// settled.
pub fn replace_with(wanted: Play) -> Bool {
  // A file may not have been cast yet, and it's compared with the other plays as it will open.
  var next = (Production(copy wanted).play) catch _ { wanted }
  fate = desk.shelf.fate(next, [new_play(), sample_play()], store.has_room_for(next, desk.play))
  if not await consent.confirm(questions.replace(desk.play, fate)) { return false }

  loop {
    opened = Production(copy next) catch clash {
      not_done = questions.not_opened(next)
      next.apply(await consent.ask_to_unpin(next, clash, not_done) else return false)
      continue
    }

    history.commit(desk.shelf.replaced(opened.play, fate))
    return true
  }
}
