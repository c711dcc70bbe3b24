// The two plays as the browser saves them, and whether it has room for both.
import storage
import widgets/toasts
import ./history
import ./rules/play { Play }
import ./rules/saving
import ./rules/shelf { Shelf, new_play }
import ./sample { sample_play }

const open_key = "play"
const kept_key = "kept_play"
const trial_key = "room_for_both_plays"

// A slot sets aside text that it couldn't read under this key, before saving over it.
const unread_key = "{open_key}.unread"

// The open play is shown at once, so a save whose pins clash counts as unreadable.
live open_slot = storage.slot(
  open_key,
  sample_play(),
  from_text: saving.read_and_cast,
  area: :unsent,
  on.outside_change: history.forget(),
)

// The kept play isn't cast until it's brought back, when the director can settle any such clash.
live kept_slot = storage.slot(
  kept_key,
  new_play(),
  from_text: saving.read_as_saved,
  area: :unsent,
  on.outside_change: history.forget(),
)

pub live open_play = @open_slot.value
pub live kept_play = @kept_slot.found
pub live is_unreadable = @open_slot.is_unreadable

// The text of a save that couldn't be read, now or earlier.
pub var unread_save: Text? = none

task find_unread_save {
  restart on @open_slot.value, @is_unreadable

  @unread_save = Storage.get(:unsent, if @is_unreadable { open_key } else { unread_key })
}

// Catches up with what another tab has saved, even if this one hasn't heard of it yet.
pub fn read_again() {
  @open_slot.read_again()
  @kept_slot.read_again()
}

// If the kept play is to change, it saves both or neither, since one alone could lose a play. A
// kept play is never given up for none.
pub fn save(next: Shelf) -> Bool {
  if next.kept is some(kept) and kept != @kept_play {
    if not has_room_for(next.open, kept) {
      toasts.show(
        "Nothing was done, since this browser has no room for both plays.",
        kind: :warning,
      )
      return false
    }

    @kept_slot.set(kept)
  }

  @open_slot.set(next.open)
  true
}

// A browser doesn't say how much room it has, so this tries saving as much as the plays would add.
pub fn has_room_for(open: Play, kept: Play) -> Bool {
  needed = growth(kept_key, kept) + max(growth(open_key, open), 0)
  fits = Storage.set(:unsent, trial_key, " ".repeat(max(needed, 0)))
  _ = Storage.set(:unsent, trial_key, none)
  fits
}

// It errs on the high side, by counting the new text's bytes and the old one's characters.
fn growth(key: Str, play: Play) -> Int {
  saving.write(play).size - (Storage.get(:unsent, key)?.char_count() else 0)
}
