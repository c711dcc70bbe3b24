// The play that's open, which is saved in the browser.
import storage
import ./rules/production { Production }
import ./rules/saving
import ./sample { sample_play }

live store = storage.slot("play", sample_play(), from_text: saving.read, area: :unsent)

pub live production = Production(@store.value) catch _ { panic("a saved play's pins agree") }
pub live play = @production.play
pub live casting = @production.casting
