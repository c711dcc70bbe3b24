// The play that's open, with its casting, as every view reads it. It's changed by editing.stet,
// replacing.stet and history.stet.
import widgets/toasts
import ./rules/play { Play }
import ./rules/production { Production }
import ./rules/shelf { Shelf }
import ./store

pub live production = Production(store.open_play) catch _ { panic("a saved play's pins agree") }
pub live play = @production.play
pub live casting = @production.casting
pub live shelf = Shelf { open: @play, kept: store.kept_play }

// Whether another tab has left both plays as expected. If it hasn't, this tells the director.
pub fn is_still(expected: Shelf) -> Bool {
  store.read_again()
  if @shelf == expected { return true }
  toasts.show("Nothing was done, since the play has been changed in another tab.", kind: :warning)
  false
}

// The same, for a choice that was made about this play.
pub fn is_still_open(expected: Play) -> Bool { is_still(@shelf.with_open(expected)) }
