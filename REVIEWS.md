# Reviews

## 2027-01-08, of a72b0fd

Tried in Chromium: swaps followed by edits, plans, replacing a play and getting it back, two tabs (one
out of date), full storage, half-typed and pasted cues, odd names and times, double clicks, Ctrl+Z,
the printout, a phone, and 120 roles for 39 actors, where Recast took about ten seconds. Tried on the
rules alone: some 550 single edits of the sample and the Dream, and 4,000 drawn scripts with swaps,
pins, cuts and plans. Nothing panicked, and I saw no casting that broke one of the four rules.

The Sleeper and the Dream, with nine actors, are the plays of the tests.

### Bugs

1. **A replaced play can be lost, though the page has promised that Undo will bring it back.**
   - Input: with a play of your own open, choose File, "Start a new play" and "Replace it". Then do
     either of these, without leaving the page.
     - Make 200 edits. I changed the title 200 times, but each section, time and name in a cue is an
       edit too, so typing in one new play can do it.
     - In a second tab, click "Add act". It makes no difference if you undo that.
   - Right answer: the old play can be got back, since the question said "Undo brings this one back,
     until you leave the page." Or else the director is told otherwise in time to save it to a file.
     README.md gives neither limit.
   - What it did: after 200 edits, Undo stops at the empty play, though after 199 it reaches the old
     one. After the other tab's edit, Undo is disabled in both tabs. There's no warning, and File
     offers no recovery.

2. **One edit can hand an actor's whole evening to someone else for no gain, which loses a swap.**
   - Input: in the sample, swap Ben with Hugo, so that Ben has Lady Vane, the First Mate, the
     Postmistress and the Doctor. Then make "The lamp room" 1:00 long.
   - Right answer: Ben keeps Lady Vane, the Postmistress and the Doctor, who still share an actor.
     The ticket says that later edits prefer to keep a swap, and README.md puts only coverage, idle
     actors and tight changes ahead of keeping the last proposal.
   - What it did: it gave those three to Imogen, and gave Ben the Cabin Boy and the Fishwife, which
     neither of them had. Swapping Ben with Imogen by hand gives the same doubling, the same 20 of 23
     and the same one tight change, with three fewer roles moved.
   - Likewise in the Dream: swap Actors 1 and 2, and Actors 4 and 5, and cut Scene 1.2. Helena goes
     from Actor 4 to 7, Demetrius from 5 to 6, and Philostrate and Puck from 6 to 9, though none of
     them is doubled any differently.
   - It needs no swap. In 13 of 563 single edits of the sample and the Dream, one swap afterward
     would have given back more roles than it took away.

### For the owner to decide

These look deliberate, or README.md names them, but each could hurt a director.

- **Should a move be offered if it covers a lead in place of a walk-on?** Today it has to cover a
  greater number of roles. Take Throne (5:00, King), Garden (10:00, Queen), Road (5:00), Gate (0:30,
  Page) and End (0:30, Queen), with the Fool in all five. There are two actors, one pinned to the
  King. All but the Page are essential, and the Queen's costume takes 2:00 and the others 1:00. The
  Fool's 21:00 is uncovered, and the page says "No single move was found that covers more." Moving
  Garden after Road leaves out only the Page's 0:30.
- **Should the page say that no move can help when one would?** In The Sleeper, Doubling says "That
  takes a cut or an earlier exit, and not a move", and Casting asks for a write-out, a cut or more
  actors. Moving Bed after Hall covers both roles. It isn't suggested since it changes who is in a
  scene, but the page doesn't say that.
- **Should a comma and then Enter bring on a role that wasn't typed?** In The Tower, the small play of
  the page tests, typing "Cy," and Enter in Feast's entrances brings on Cy and the Ghost.
- **Should a plan show the tight changes that it makes?** The Dream has none before Apply, and five
  with 0:00 to spare after it. The plan lists only the time that's lost.
- **Should a role stay in the show when its entrance and its exit are both cut?** Cut Bed and Waking,
  and the Sleeper is on for all that's left, so the Thief stays uncovered. "Exits to check" does
  point to the exit.
- **Is a casting that's rarely not the best still good enough?** Nothing on the page says when it
  isn't. The tests' drawn play 113, with its essential roles, leaves out 58:30 where 56:30 would do.
