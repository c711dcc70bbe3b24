// The two plays that the browser holds: the one that's open, and the one that was last replaced.
import ./outline { Outline }
import ./play { Play }

pub data Shelf { open: Play, kept: Play? }

fn Shelf.holds(self, play: Play) -> Bool { @open == play or @kept == play }

pub fn Shelf.with_open(self, play: Play) -> Shelf { Shelf { open: play, kept: @kept } }

pub fn new_play() -> Play { Play { outline: Outline {} } }

// What a replacement does with the play that's open.
pub type Fate = not_worth_keeping | kept(lost: Play?) | lost

// `starters` are the plays that can be had afresh at any time.
pub fn Shelf.fate(self, next: Play, starters: [Play], has_room: Bool) -> Fate {
  // The director's work goes only if the fate says so, and whatever it says is lost does go.
  claim if not starters.has(@open) { @replaced(next, result).holds(@open) == (result != :lost) }
  claim if @kept is some(play) {
    @replaced(next, result).holds(play) == (result != :kept(play))
  }

  // With room, a play that's been worked on is kept, and no other displaces the kept one.
  claim if has_room and not starters.has(@open) and @open != next {
    @replaced(next, result).kept == @open
  }

  claim if starters.has(@open) { @replaced(next, result).kept == @kept }

  if starters.has(@open) or @open == next { return :not_worth_keeping }
  if @kept == @open { return :kept(none) }
  if not has_room { return :lost }
  :kept(if @kept == next { none } else { @kept })
}

pub fn Shelf.replaced(self, next: Play, fate: Fate) -> Shelf {
  Shelf { open: next, kept: if fate is :kept(_) { @open } else { @kept } }
}
