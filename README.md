# Scenes for a Small Cast

A page for a director who has more parts than actors. Outline the play, and it works out which roles
one actor can double, proposes a casting, marks the tight changes, and shows where moving a scene or
the intermission would rescue a pairing. It opens with a sample of twenty-three parts for nine
actors, which is one butler short.

It has no server, and keeps the play in the browser. It's written in Stet, whose pages are
experimental, and it has been tried only in Chromium.

    stet run --watch    # serves the page
    stet test           # runs the tests, some of them in Chromium
    stet prove          # proves the claims

## Using it

- **Outline.** Add acts, scenes, passages and intermissions. Drag one to move it, or cut it with the
  scissors. Select one to set its running time (`4:30`, `4` or `45s`), its entrances and its exits.
  Enter takes the role with just the name that you've typed, or else the first whose name begins with
  it, or else makes a new role. Capitals don't matter, nor do accents in matching the start, and a
  role that isn't in the field yet goes ahead of one that is. The list also has the roles that contain
  the text, and "New role". With nothing typed, Enter adds nobody, unless you've moved to a name with
  the arrow keys. A comma or Tab takes a name just as it's typed, so pick a role that has a comma from
  the list. A section's details also write a role out of it, and restore it. An untitled passage goes
  by its number, and its row shows who enters.
- **Casting** charts each actor's evening. Click a role to pin it. If a role is uncovered, the page
  says why, and offers moves that would cover more. It also lists the exits that a section's details
  point out, since a cue may have been forgotten there. Click one to select its section. It
  lists the write-outs too, each with Restore.
- **Fit to the company,** on Casting, proposes write-outs that would cover every role that's left.
  Nothing changes until Apply, which one Undo reverses. Any other change withdraws the plan.
- **Doubling** has a square for every pair of roles, with the moves that would rescue a near miss.
  "Pin both to" moves any pin that either role has, without asking.
- **On stage** charts each role's evening.
- **Roles** has the costume times, and the actors who should never be proposed for a role. It's where
  a role is marked essential, or written out of the whole play.
- **Company** has the actors, each with a running sheet to print. "Swap roles with" gives each of two
  actors the other's roles, which one Undo reverses.
- **File** starts a new play, saves or opens one, or brings back the one that was last replaced. If the
  play in the browser couldn't be read, it recovers that: by asking which pin to give up if two clash,
  and otherwise as a file to mend by hand.
- A field saves when it's left, and when the page closes. Names in a box with an Add button wait for
  that. Ctrl+Z undoes an edit, and Ctrl+Shift+Z redoes it.

## How it reads the brief

The brief leaves these open.

- Entrances are at the start of a section and exits are at its end. A section's own time plays
  before whatever is nested in it, as its lead-in. One that's above 0:00 is shown beside the total in
  the outline, unless the section is cut.
- When Add passage gives a scene its first passage, that takes over the scene's running time, and the
  lead-in becomes 0:00. Any other passage starts at 2:00. Dragging one changes no section's own time.
- A character stays on from an entrance until the exit that's their next cue, through all that lies
  between, even across acts. Nobody is on stage in an intermission, and all of it counts as changing
  time.
- If their next cue is another entrance, or they have none, an entrance ends with its scene. One on an
  act, or on a passage between its scenes, ends with the act. An exit that comes sooner ends either.
- A cut removes time, and never changes who is in the passages that are left. So an entrance or an
  exit still counts when its passage is cut.
- An exit is never ignored. If it follows another exit, or no cue, its role is on from their last
  entrance in that section, or for all of it if they have none there.
- A section's details point out an exit that keeps someone on who would have left, or that brings
  them on with no entrance.
- A costume time belongs to the role that's being changed into. Exactly enough time is enough, and a
  change is tight with under a minute to spare, or whatever margin you set.
- An edit could make two of an actor's pins clash, so that one rule would have to give. The page
  refuses that edit, unless you agree to give up a pin. A pin on a role that's cut waits for it to
  return, and a pin overrides "never propose".
- A question is answered only by a click, by Escape, or by Tab to an answer followed directly by Enter
  or Space. It opens with the focus on neither answer. After a no, a notice says what wasn't done.
  Anything else that's typed while it's open isn't taken, and the page says so.
- If another tab changes the play while a question is open, a yes does nothing, and the page says so.
- When there aren't enough actors, it tries to leave out as little essential stage time as it can,
  and then as little stage time of any kind. After that it prefers to give everyone a role, to avoid
  tight changes, to keep its last proposal, and to share out the work.
- Tight changes are counted as Casting lists them. After an edit or Recast, handing on one role or
  exchanging two between actors never leaves fewer, unless it breaks a rule or leaves an actor idle.
- After an edit or a plan, no other way of handing the same groups of roles to the actors leaves more
  roles where they were, unless it breaks a pin or "never propose".
- A suggested move never breaks a pin, changes who is in a scene that's played, or makes the evening
  start or end with an intermission when it didn't before. It takes a scene out of the acts only if
  the play has one there already. It knows nothing of the plot.
- A move is offered on Casting only if it covers a greater number of roles, so not one that covers a
  lead in place of a walk-on. It never uncovers an essential role.
- Passages are numbered within their parent, counting those that have a title or are cut.

### Replacing a play

- The browser keeps the play that was last replaced, through any edits in any tab and any reloads.
  Bringing it back is a replacement too, so the open play is kept in its turn.
- A new play or the sample that's untouched isn't kept, and nor is a play that's replaced by an exact
  copy. The kept one stays then, even if it's the one that was brought back.
- The question names a kept play that would be lost. If there's no room to keep the open play, it
  warns of that instead, and the kept one stays.
- Undoing a replacement also puts back any play that was kept before it.
- If the room has gone since the question, a yes does nothing, and the page says so. So does an Undo or
  a Redo that has no room to change the kept play.

### Write-outs and plans

- A role that's written out is off stage for that section and all that's in it, which counts as
  changing time. Its cues stay, and so do the exits to check. A role that's left on nowhere counts as
  cut.
- A write-out moves with its section, and goes when its section or its role is deleted. It stays
  listed while its section is cut, or if the role's cues no longer reach there.
- Write-outs are independent. Restoring a role to a scene leaves it out of a passage that has a
  write-out of its own.
- A plan keeps the director's write-outs and "never propose", and takes nothing from an essential or
  a pinned role. Each line's time is what's lost beyond the write-outs that are there already.
- A role that would have no time left in a scene, or in the play, gets one line for that. A lead-in
  can't be written out by itself, so a plan that takes one takes all of its scene or act.
- If no essential role is uncovered, there's always a plan, and it loses no more time than the
  uncovered roles have. Under the casting that results, no line could be dropped.
- A plan goes by stage time alone. It may hand roles to other actors or make changes tight, and it
  takes a lead's minute as readily as a walk-on's unless the lead is essential.

### Swaps

- A swap changes nobody else's roles, and leaves the same roles covered. It changes neither the
  outline, the write-outs nor any role's time on stage.
- An actor with no roles can swap. If neither has any, the page says so, and there's nothing to undo.
- The result is the last proposal, so later edits prefer to keep it, and Recast starts afresh.
- A swap never offers to unpin, and never carries a pin across. The page refuses the whole swap, and
  says why, if:
  - either actor plays a role that's pinned (rule 2). A pin on a role that's cut is no obstacle, and
    stays with its actor.
  - either would get a role that they're never to be proposed for (rule 3).
  - an uncovered role would then have to be cast (rules 3 and 4), so that the same roles wouldn't be
    covered. That takes a casting that could be bettered, and a role that just one of the two is
    ruled out of.
- If another tab has changed the play and this one doesn't show that yet, a swap does nothing, and
  the page says so.

## The rules, and what's proved

These are proved of every casting that the page can hold, with or without write-outs
(`rules/casting.stet`, `rules/production.stet` and `rules/proofs/`). An actor is "ruled out" of a role
if you've chosen "never propose".

1. **No actor has two roles that are on stage together, or that are separated by too little
   changing time.** Any other two roles count as able to share an actor.
2. **Pinned casting is never altered.** A pinned role that's still in the show is played by its
   actor. No edit or recasting changes a pin, except one that sets or removes that very pin. Undo and
   opening a play replace the whole play, with its pins.
3. **Every role left after cuts is listed just once,** among the roles of an actor in the company, or
   else as uncovered. A role is uncovered only if each actor is ruled out of it, or has a role that
   clashes with it. Nobody gets a role that they're ruled out of, unless it's pinned to them.
4. **An essential role is uncovered only if** each actor is ruled out of it, or has an essential or
   pinned role that clashes with it.

Rules 3 and 4 go by the roles that each actor has now. Another casting might still cover more.

These are proved too.

- **Who is on stage,** before cuts and write-outs (`rules/staging.stet`). A role is on just when "How
  it reads the brief" says so. Each section plays once, inside its parent, in the order listed, with
  its own time and its entrances. Whoever exits from it is there as it ends, and an intermission is
  empty.
- **A cut** takes out its section with all that's in it, and nothing else. It never changes who is in
  another passage.
- **A write-out** takes its role off for that section and all that's in it, or for the whole play,
  and nowhere else (`rules/running_order.stet`). It changes neither the clock, the cues nor anyone
  else's time on stage, and restoring it gives back just what it took (`rules/play.stet` and
  `rules/proofs/play.stet`). Until it's restored, it lasts just as long as its role and its section.
- **Adding a scene's first passage** leaves the sum of the sections' times as it was
  (`rules/play.stet`). Telling that it's the first is only tested.
- **The play stays consistent** after any edit (`rules/play.stet`). Each section is in one that can
  hold it, no two things have one id, and whatever a cue, a pin or a write-out names is in the play.
  A file or a save that breaks any of that is refused.
- **No edit leaves a role or an actor with a blank name** (`rules/play.stet`).
- **No role is listed twice** in a section's entrances or its exits, after opening a play or editing
  it (`rules/saving.stet`).
- **A swap** changes nothing but who plays what (`rules/swap.stet`). The company, the pins, the
  outline, the write-outs and every role's time on stage stay as they were.
- **A replacement** drops the kept play, or one that you've worked on, just when it has marked that
  play as one to warn of (`rules/shelf.stet`). Given room, it keeps the one that you've worked on, and
  an untouched one never displaces the kept one. Finding the room, the question's words, the saving,
  and that a play comes back just as it was are only tested, on drawn sessions in two tabs.

The page checks each plan and each swap as it's made, and it's proved that none gets past the check
unless it keeps its rule. That a plan is found, or a swap allowed, is only tested.

- **A plan covers every role that it leaves in the play, takes from each role just the time that its
  lines add up to, and takes none from an essential or pinned role** (`rules/plan.stet`). It changes
  nothing but the casting and the write-outs, and keeps the write-outs that were there.
- **A swap gives each of the two just the other's roles, changes nobody else's, and leaves the same
  roles covered** (`rules/swap.stet`).

The proofs stop here.

- **They don't say that your work is kept.** That an edit does what you asked and loses nothing else
  is only tested, except as said above of pins and write-outs. So are Undo, and that a play opens as
  it was saved, less any repeated cues.
- They don't say what the page shows, or which edit a button makes.
- They don't rule out a crash or a hang. That there's none is only tested.
- They assume that the play was consistent to begin with, which the page checks whenever it casts.

These are only tested.

- **The running order as a whole, which changes are tight, and that an edit is refused only if its
  pins would clash.** Drawn scripts and random edits are compared with a plain model, which walks each
  actor through the evening (`rules/model.tests`).
- **Which exits are pointed out,** which is compared with that model too.
- **That a scene's first passage changes nobody's time on stage, or the length of the evening,** on
  drawn scripts.
- **That typing doesn't answer a question.** Each kind of question is given drawn keys.
- **Which role Enter takes,** on drawn names, and in an empty field after drawn keys.
- **That a play which opens can be added to, and opens again,** even if its ids are the largest there
  are.
- **The verdicts of the doubling grid,** which are worked out apart from the proved test of a pairing.
- **How much the casting covers. It isn't always the most that any could,** even with twenty-three
  parts and nine actors, since the search has a limit on its steps. An exact judge found a better
  casting for 5 of 10,000 drawn plays of that size, none of which the search had been tuned on, and for 7
  of another 8,000. None of those 7 could have been covered in full. Expect more misses in a larger
  play. The tests hold it to the best on five roles, and on some 160 of the drawn plays. With
  some roles essential, the judge bettered 13 of 10,000 castings, but never in essential time.
- **How little a plan loses. It isn't always the least that any could.** What each actor plays of
  their roles is exact, but dealing out the roles is a search with a limit on its work.
  - The Dream loses 1:05:00 for nine actors, or 1:17:00 with its nine leads essential, and 3:00 for
    thirteen. Those are the best that are known.
  - On 291 drawn plays of 14 roles and 60 sections, it matched an exact judge every time. The tests
    hold it to that judge on ten roles.
  - There's no exact judge for 23 roles. On 124 drawn plays of that size, which it hadn't been tuned
    on, a search ten times as long did better on 4, by 1:15 or 0.7% at most.
  - It works no longer on a larger play, so expect more. At 60 roles and 200 sections, doubling its
    work saved 3% on the play that was tried.
- **The rest of what a plan promises:** that there's one if no essential role is uncovered, that it
  loses no more than the uncovered roles have, one line for a whole scene or play, and that no line
  could be dropped. Drawn plays are judged by the model. Page tests cover Apply, and that a change
  withdraws the plan.
- **That a swap is refused only if it would break a rule, and for a true reason.** Drawn castings are
  judged by the model, and each swap is saved, opened again and swapped back. Page tests cover the
  menu, the notices, Undo, later edits, and that a swap withdraws a plan.
- **Giving everyone a role, avoiding tight changes, keeping the last proposal and sharing out the
  work.** On 30 drawn plays, after edits and Recast, handing on one role or exchanging two would do no
  better. Drawn edits and plans are held to a judge that tries every way of handing out the same
  groups. Grouping the roles differently might still move fewer, or leave fewer tight changes.
- **That a move which is offered to cover more does so, and uncovers no essential role.** The page
  checks each by casting the play as it would be. It's proved only that the roles which it lists as
  left over include no essential one that has an actor now (`rules/rescue.stet`).
- **The rescues.** They match trying every move of drawn scripts with acts, passages, cuts, pins and
  write-outs. For an uncovered role, the 150 shortest moves that rescue a pairing are tried, and the
  first three that help are offered. If none does, it goes on until one does, unless the play has
  over thirty roles.
- **That the page asks before it unpins, that names stay distinct, saving, what the views draw, and
  the printout.** Page tests read these back from a small play that was worked out by hand. How the
  printout breaks into sheets of paper has no test, and was checked by eye in a PDF.

With 60 roles, 16 actors and 200 sections, an edit took about half a second when it was timed by
hand, and the suggestions followed in about five. With 23 roles in 30 scenes, it takes about six
seconds to find that no move would help. A plan took under a second with 23 roles and 60 sections,
and about two with 60 and 200. It's worked out on another thread, so the page stays usable.

## The code

It's all in `site/src`.

| Where | What |
|-|-|
| `rules/` | Plain values and functions. A `Play` is laid flat in a `prompt_book` and staged into a `RunningOrder`, `search` and `easing` propose a casting, and `Casting` keeps what the rules allow of it. For a plan, `dealing` and `sharing` find who plays what, `fitting` turns that into write-outs, and `Plan` checks them. `swap` exchanges two actors' roles, and `shelf` says what a replacement keeps |
| `desk.stet` | The open play and the kept one, their saving and their history |
| `question.stet` | The question that's being asked, and the keys that answer it |
| `survey.stet` | The search for rescues, which runs in the background |
| `planner.stet` | The plan that's been asked for, and its withdrawal |
| `wording.stet` | Names and sentences |
| `views/` | The views, each beside its styles |

It uses Stet's look, tree view, panes, data table, undo, uploads, icons, dialogs, toasts, tabs,
menus, tooltips, shortcuts and MultiSelect. It leaves these out:

- `dialog.confirm`, whose buttons can be pressed by a space that was typed for a field. Questions are
  drawn in Stet's `AlertDialog` instead.
- `extra/sortable`, since the outline is a tree, which `tree_view/movable` drags.
- `extra/data_table` for the doubling grid, which is a picture of every pair, with no rows to sort or
  filter, or for a plan and the write-outs, which are lists in running order.
- `extra/zoomable` for the charts, which scroll sideways so that the actors' names stay in view.
