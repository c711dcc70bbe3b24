# Reviews

Nothing below is still open. The four bugs have been fixed, and so has Enter after a comma. On the
other questions, the owner has decided that the page stays as it is.

## 2027-01-08, of a72b0fd

Tried in Chromium: swaps followed by edits, plans, replacing a play and getting it back, two tabs (one
out of date), full storage, half-typed and pasted cues, odd names and times, double clicks, Ctrl+Z,
the printout, a phone, and 120 roles for 39 actors, where Recast took about ten seconds. Tried on the
rules alone: some 550 single edits of the sample and the Dream, and 4,000 drawn scripts with swaps,
pins, cuts and plans. Nothing panicked, and I saw no casting that broke one of the four rules.

The Sleeper and the Dream, with nine actors, are the plays of the tests.

### Bugs

1. **A replaced play can be lost, though the page has promised that Undo will bring it back.**
   - Input: with a play of your own open, choose File, "Start a new play" and "Replace it". Then do
     either of these, without leaving the page.
     - Make 200 edits. I changed the title 200 times, but each section, time and name in a cue is an
       edit too, so typing in one new play can do it.
     - In a second tab, click "Add act". It makes no difference if you undo that.
   - Right answer: the old play can be got back, since the question said "Undo brings this one back,
     until you leave the page." Or else the director is told otherwise in time to save it to a file.
     README.md gives neither limit.
   - What it did: after 200 edits, Undo stops at the empty play, though after 199 it reaches the old
     one. After the other tab's edit, Undo is disabled in both tabs. There's no warning, and File
     offers no recovery.

2. **One edit can hand an actor's whole evening to someone else for no gain, which loses a swap.**
   - Input: in the sample, swap Ben with Hugo, so that Ben has Lady Vane, the First Mate, the
     Postmistress and the Doctor. Then make "The lamp room" 1:00 long.
   - Right answer: Ben keeps Lady Vane, the Postmistress and the Doctor, who still share an actor.
     The ticket says that later edits prefer to keep a swap, and README.md puts only coverage, idle
     actors and tight changes ahead of keeping the last proposal.
   - What it did: it gave those three to Imogen, and gave Ben the Cabin Boy and the Fishwife, which
     neither of them had. Swapping Ben with Imogen by hand gives the same doubling, the same 20 of 23
     and the same one tight change, with three fewer roles moved.
   - Likewise in the Dream: swap Actors 1 and 2, and Actors 4 and 5, and cut Scene 1.2. Helena goes
     from Actor 4 to 7, Demetrius from 5 to 6, and Philostrate and Puck from 6 to 9, though none of
     them is doubled any differently.
   - It needs no swap. In 13 of 563 single edits of the sample and the Dream, one swap afterward
     would have given back more roles than it took away.

### For the owner to decide

These look deliberate, or README.md names them, but each could hurt a director.

- **Should a move be offered if it covers a lead in place of a walk-on?** Today it has to cover a
  greater number of roles. Take Throne (5:00, King), Garden (10:00, Queen), Road (5:00), Gate (0:30,
  Page) and End (0:30, Queen), with the Fool in all five. There are two actors, one pinned to the
  King. All but the Page are essential, and the Queen's costume takes 2:00 and the others 1:00. The
  Fool's 21:00 is uncovered, and the page says "No single move was found that covers more." Moving
  Garden after Road leaves out only the Page's 0:30.
- **Should the page say that no move can help when one would?** In The Sleeper, Doubling says "That
  takes a cut or an earlier exit, and not a move", and Casting asks for a write-out, a cut or more
  actors. Moving Bed after Hall covers both roles. It isn't suggested since it changes who is in a
  scene, but the page doesn't say that.
- **Should a comma and then Enter bring on a role that wasn't typed?** In The Tower, the small play of
  the page tests, typing "Cy," and Enter in Feast's entrances brings on Cy and the Ghost.
- **Should a plan show the tight changes that it makes?** The Dream has none before Apply, and five
  with 0:00 to spare after it. The plan lists only the time that's lost.
- **Should a role stay in the show when its entrance and its exit are both cut?** Cut Bed and Waking,
  and the Sleeper is on for all that's left, so the Thief stays uncovered. "Exits to check" does
  point to the exit.
- **Is a casting that's rarely not the best still good enough?** Nothing on the page says when it
  isn't. The tests' drawn play 113, with its essential roles, leaves out 58:30 where 56:30 would do.

## 2027-01-08, of 302ee02

This looked where the review above didn't. Its two bugs haven't been worked on.

Tried in Chromium, with real keys and a mouse: typing on as a question opens, the Roles table while
it's sorted or scrolled, moving rows by dragging and by keys, leaving a half-typed field in several
ways, Doubling's pins, suggested moves with a role written out, scenes with one title, a file that's
cut short or has a byte order mark, Back after another tab's edit, and a killed browser. Tried on the
rules alone: tight changes after some 2,300 single edits and in 500 drawn plays, Recast after 160
plans, which never uncovered a role, and cutting and restoring each section of the sample. Nothing
panicked. The longest search for a move took 34 seconds, with 29 roles in 60 scenes.

### Bugs

1. **A name that's typed in a list of entrances is dropped if it clashes with a pin, before the
   director can read why.**
   - Input: in the sample, pin the Cabin Boy to Frank, who is already pinned to the Inspector. Select
     "The ferry", type `Cook, Cabin Boy, Clerk` in "Enter at the start", and press Enter.
   - Right answer: the page asks whether to give up a pin, and waits for the director to choose, as
     README.md says. Or it says that the Cabin Boy wasn't added. Without the pin, the same keys bring
     on all three.
   - What it did: the question opened at the second comma, and the space after that answered "Leave
     things as they are". It showed for one keystroke, which was 0.15 seconds at an ordinary speed.
     The Cook and the Clerk enter, the Cabin Boy doesn't, and no notice says so. Frank keeps both
     roles, though the script that was typed has them on stage together.
   - A running time is lost in the same way. Pin the Postmistress and the Doctor to Hugo, type `1` as
     the time of "Barrels on the beach", and go on with Tab, `Old Zeb` and Enter. The time is still
     3:30, and Old Zeb doesn't enter.

2. **The page proposes more tight changes than it needs to, when the same two roles alternate.**
   - Input: five scenes, with the King, the Spy, the King, the Spy and the Queen, and an empty scene
     between each and the next. The Queen's lasts 10:00, and every other scene and costume takes
     2:00. Pin the King to Ann and the Queen to Bob, and click Recast.
   - Right answer: Bob plays the Spy, with one tight change. README.md puts avoiding tight changes
     ahead of sharing out the work, and either way both actors have a role and all three are covered.
   - What it did: it gave the Spy to Ann, with three changes that each have 0:00 to spare. It does so
     even if Bob had the Spy before Recast. With a third round of King and Spy, it's five against one.
   - It's rare at the usual margin: in 1 of 500 drawn plays, handing on one role would have left fewer.
     In the Dream for nine, with its plan applied and a margin of 3:30, there are 30, and giving Moth
     to Actor 3 makes that 28.

### For the owner to decide

- **Should "Pin both to" ask before it moves a pin?** In the sample, Loveday is pinned to Amara. On
  Doubling, choose Loveday and the Cook, and "Pin both to Gwen" pins the lead to Gwen at once. Nothing
  beside the button says that she's pinned, and the notice says only "Recast Loveday to Gwen". The
  button also overrides "never propose" without a word, where Casting's menu says "ruled out".
- **Should restoring a cut give the casting back?** In the sample, cut "The lamp room" and then
  restore it. The script is as it was, but Carys and Imogen have each other's evenings, and the Cook
  and the Cabin Boy have changed hands, for no gain. Roles move like this for 5 of the sample's 30
  sections.
- **Should a write-out give its scene's number?** If three scenes are called "The wood", the plan and
  the printout say just "Oberon, out of “The wood”", with no number or time.
- **Should a suggested move respect the cues of a role that's written out?** Take Bed, Theft, Chase
  and Waking, of 5:00 each, with one actor and costumes of 2:00. The Sleeper enters in Bed and exits
  in Waking, the Thief is in Theft, and the Guard is in Chase. Write the Sleeper out of the play, and
  the page offers to move Theft before Bed. Restore her after that, and she's no longer in Theft.
- **Should a comma or Tab take the role that Enter would?** In the sample's entrances, `tam,` and
  `jor` with Tab make new roles called "tam" and "jor", and don't bring on Tamsin and Jory.
