# Scenes for a Small Cast

This is a page for a director who has more roles than actors. You outline the play, and it works out
which roles one actor can **double**, which means playing both and changing costume in between. It
proposes a casting, and shows where moving a scene or the intermission would cover more roles.

It has no server, and keeps your play in the browser. It's written in Stet, whose pages are
experimental, and it has been tried only in Chromium.

## Try it

Run `stet run --watch` in this folder, and open http://127.0.0.1:8080. A first visit shows a sample
play, with twenty-three roles for nine actors.

1. The page says that 22 of 23 roles are covered, and "Nobody is free for Butler".
2. Click "Why can't anyone add Butler?", below the chart. Two actors are in his scene already. The
   other seven leave the stage just as he enters, and his costume takes 3:45.
3. Find the suggestion "Move the intermission before “Tea at Vane Hall”", and click its Move button.
4. Now 23 of 23 roles are covered. Imogen has the intermission in which to become the Butler, and
   the Ghost has gone from Dev to Gwen.
5. Press Ctrl+Z to undo the move, and Ctrl+Shift+Z to redo it.

For a play of your own, choose File and "Start a new play". Add a scene, give it a running time such
as `4:30`, `4` or `45s`, and type who enters. Then list your actors under Company. The casting
follows each edit.

## The words it uses

- A **section** is an act, a scene, a shorter passage or an intermission. A **cue** is a role's
  entrance or exit there.
- A **lead-in** is a section's own time, which plays before the sections that are nested in it.
- A **cut** leaves a section out of the evening, and can be restored. A **write-out** keeps the
  section, but plays it without one role.
- Two roles **clash** if they're on stage together, or have too little time between them for the
  change of costume. A change is **tight** if it can be made, but with under a minute to spare, or
  whatever margin you set. A move of a section **rescues** a pairing if the two would no longer
  clash.
- A role is **covered** if it has an actor. An **essential** role is one that you've marked to be
  covered first.
- A **pin** fixes a role to an actor. An actor is **ruled out** of a role if you've chosen "Never
  propose".
- A **plan** is a list of write-outs that would cover every role that's left.
- A **swap** gives each of two actors the other's roles.

## What each view is for

- **Outline** is where you add, drag and cut sections. Select one to see its details, where you set
  its time and its cues, and write a role out.
- **Casting** charts each actor's evening. Click a role to pin it. It says why a role is uncovered,
  and offers moves that would cover more, or a plan under "Fit to the company". It also lists the
  tight changes, the write-outs, each with Restore, and the exits to check, each of which selects
  its section.
- **Doubling** has a square for every pair of roles, with the moves that would rescue a near miss.
- **On stage** charts each role's evening.
- **Roles** is where you set a costume's time, rule an actor out, mark a role as essential, or write
  it out of the whole play.
- **Company** has the actors, each with a running sheet to print and a menu for swaps.
- **File** starts a new play, saves or opens one, or brings back the one that was last replaced.

## The rules

Each rule is either proved, so that it holds for every play, or only tested.

### Casting

These are proved of every casting that the page can hold, with or without write-outs.

1. **No actor has two roles that clash.** Any other two roles count as able to share an actor. The
   time that's needed is that of the costume being changed into, and exactly enough is enough.
2. **Pinned casting is never altered.** A pinned role that's still in the show is played by its
   actor. No edit or recasting changes a pin, except one that sets or removes that very pin, so a
   pin on a role that's cut waits for it to return. Undo and opening a play replace the whole play,
   with its pins.
3. **Every role left after cuts is listed just once,** among the roles of an actor in the company,
   or else as uncovered. It's uncovered only if each actor is ruled out of it, or now has a role
   that clashes with it. Nobody gets a role that they're ruled out of, unless it's pinned to them.
4. **An essential role is uncovered only if** each actor is ruled out of it, or now has an essential
   or pinned role that clashes with it.

These are only tested.

- An edit that would make two of an actor's pins clash is refused, unless you agree to give up a
  pin. "Pin both to", on Doubling, moves any pin that either of its roles has without asking.
- When there aren't enough actors, the page tries to leave out as little essential stage time as it
  can, and then as little stage time of any kind. After that it prefers to give everyone a role, to
  avoid tight changes, to keep its last proposal, and to share out the work. Recast forgets the last
  proposal.
- After an edit or Recast, handing on one role or exchanging two between actors never leaves fewer
  tight changes in Casting's list, unless it breaks a rule or leaves an actor idle.
- After an edit or a plan, no other way of giving the same sets of roles to the actors leaves more
  roles where they were, unless it breaks a pin or goes to someone who's ruled out.

### Who is on stage

These are proved. The first four say who is on before any cuts and write-outs.

- Each section plays once, inside its parent and in the order listed. Entrances are at its start,
  and exits are at its end. Nobody is on stage in an intermission, so all of it is changing time.
- A role stays on from an entrance until the exit that's their next cue, even across acts.
- If their next cue is another entrance, or they have none, an entrance ends with its scene. One on
  an act, or on a passage between its scenes, ends with the act. An exit that comes sooner ends
  either.
- An exit is never ignored. If it follows another exit, or no cue, its role is on from their last
  entrance in that section, or for all of it if they have none there.
- A cut takes out its section with all that's in it, and nothing else. It never changes who is in
  the passages that are left, so a cue still counts when its passage is cut.
- A write-out takes its role off for that section and all that's in it, or for the whole play, and
  nowhere else. That counts as changing time, and a role that's left on nowhere counts as cut. It
  changes neither the clock, the cues nor anyone else's time on stage.
- Restoring a write-out gives back just what it took, so a role that's restored to a scene stays out
  of a passage that has a write-out of its own. Until then it lasts just as long as its role and its
  section do, even if that section is moved or cut, or the role's cues no longer reach there.

It's only tested that these add up to the right evening, and that a write-out stays listed for as
long as it lasts. So are the exits to check, which a section's details point out too. Those are the
exits that keep someone on who would have left, or that bring them on with no entrance, since a cue
may have been forgotten there. A write-out doesn't change them.

### Suggested moves

These are only tested.

- A move never breaks a pin, changes who is in a scene that's played, or makes the evening start or
  end with an intermission when it didn't before. It takes a scene out of the acts only if the play
  has one there already.
- Casting offers a move only if it covers a greater number of roles, so not one that covers a lead
  in place of a walk-on. The move never uncovers an essential role. The page checks each by casting
  the play as it would be, and it's proved only that the roles which it lists as left over include
  no essential one that has an actor now.
- It tries the 150 shortest moves that rescue a pairing, and offers the first three that help. If
  none does, it goes on until one does, unless the play has over thirty roles.

### Plans

The page checks this rule on every plan, and it's proved that no plan gets past the check without
keeping it.

- A plan covers every role that it leaves in the play. It takes from each role just the time that
  its lines add up to, and takes none from an essential or a pinned role. It keeps your own
  write-outs, and changes nothing else but the casting.

These are only tested.

- Nothing changes until Apply, which one Undo reverses. Any other change withdraws the plan.
- If no essential role is uncovered, there's always a plan, and it loses no more time than the
  uncovered roles have. Under the casting that results, no line could be dropped.
- Each line's time is what's lost beyond the write-outs that are there already. A role that would
  have no time left in a scene, or in the play, gets one line for that. A lead-in can't be written
  out by itself, so a plan that takes one takes all of its scene or act.

### Swaps

It's proved that a swap changes nothing but who plays what, so it never carries a pin across. The
page checks the next rule on every swap, and it's proved that no swap gets past the check without
keeping it.

- Each of the two actors gets just the other's roles. Nobody else's change, and the same roles are
  covered.

These are only tested.

- A swap is one step of Undo, and its result becomes the last proposal.
- An actor with no roles can swap. If neither has any, the page says so, and there's nothing to
  undo.
- A swap never offers to unpin. The page refuses all of it, and says why, in just three cases.
  - Either actor plays a role that's pinned. A pin on a role that's cut is no obstacle.
  - Either would get a role that they're ruled out of.
  - Rule 3 or 4 would then cast an uncovered role. That takes a casting that could be bettered, and
    a role that just one of the two is ruled out of.
- If another tab has changed the play and this one doesn't show that yet, a swap does nothing, and
  the page says so.

### Editing

These are proved.

- The play stays consistent after any edit. Each section is in one that can hold it, no two things
  have one id, and whatever a cue, a pin or a write-out names is in the play. A file or a save that
  breaks any of that is refused.
- No edit leaves a role or an actor with a blank name.
- No role is listed twice in a section's entrances or its exits, after opening a play or editing it.
- Adding a scene's first passage leaves the sum of the sections' times as it was. Telling that it's
  the first is only tested.

These are only tested.

- "Add passage" gives a scene's first passage the scene's running time, and the lead-in becomes
  0:00, so nobody's time on stage changes. Any other passage starts at 2:00. Dragging one changes no
  section's own time.
- The outline shows a lead-in that's above 0:00 beside the total, unless the section is cut.
- An untitled passage goes by its number, and its row shows who enters. Passages are numbered within
  their parent, counting those that have a title or are cut.
- No two roles have one name, and nor do two actors.
- In a field of cues, Enter takes the role with just the name that you've typed, or else the first
  whose name begins with it, or else makes a new role. Capitals don't matter, nor do accents in
  matching the start, and a role that isn't in the field yet goes ahead of one that is. The list
  also has the roles that contain the text, and "New role".
- With nothing typed, Enter adds nobody, unless you've moved to a name with the arrow keys. A comma
  or Tab takes a name just as it's typed, so pick a role that has a comma from the list.
- A field saves when it's left, and when the page closes. Names in a box with an Add button wait for
  that button.
- A question opens with the focus on neither answer. It's answered only by a click, by Escape, or by
  Tab to an answer followed directly by Enter or Space. Anything else that's typed while it's open
  isn't taken, and the page says so. After a no, a notice says what wasn't done.
- If another tab changes the play while a question is open, a yes does nothing, and the page says
  so.

### Replacing and recovering a play

The browser keeps one play besides the open one, which is the one that was last replaced. These are
proved of the choice that a replacement makes.

- Given room, it keeps a play that you've worked on, unless that's being replaced by an exact copy.
  A new play or the sample that's untouched never displaces the kept one.
- It drops the kept play, or one that you've worked on, just when it has marked that play as one to
  warn of.

These are only tested.

- The question names a kept play that would be lost. If there's no room to keep the open play, it
  warns of that instead.
- A play that's replaced by an exact copy isn't kept. Whenever the open play isn't kept, the kept
  one stays, even if it's the one that was brought back.
- The kept play outlasts any edits in any tab and any reloads, and comes back just as it was.
  Bringing it back is a replacement too, so the open play is kept in its turn.
- Undoing a replacement also puts back any play that was kept before it.
- If the room has gone since the question, a yes does nothing, and the page says so. So does an Undo
  or a Redo that has no room to change the kept play.
- A play opens as it was saved, less any repeated cues, and can then be added to and opened again.
- If the play in the browser couldn't be read, File recovers it. It asks which pin to give up if two
  clash, and otherwise gives you a file to mend by hand.

## Limits

- **A casting isn't always the best.** The search has a limit on its steps, and the page doesn't say
  when another casting would cover more. That happens in roughly one play in a thousand of the
  sample's size, and more often in a larger one. Doubling the roles differently might also move
  fewer of them, or leave fewer tight changes.
- **A plan doesn't always lose the least time that any could.** It seldom misses by much at the
  sample's size, but expect more in a larger play.
- **A plan goes by stage time alone.** It may hand roles to other actors or make changes tight, and
  it takes a lead's minute as readily as a walk-on's unless the lead is essential.
- **A suggested move knows nothing of the plot.**
- **A large play is slower.** With 60 roles, 16 actors and 200 sections, an edit takes about half a
  second, a plan about two, and the suggestions about five. Finding that no move would help can take
  longer, even in a smaller play. A plan is worked out on another thread, so the page stays usable.

## Where the proofs stop

`stet prove` proves the claims, which are in `site/src/rules`. `stet test` runs the tests, some of
them in Chromium.

- The proofs don't say that your work is kept. That an edit does what you asked and loses nothing
  else is only tested, except as said above of pins and write-outs. So are Undo and saving.
- They don't say what the page shows, or which edit a button makes. That includes which changes are
  tight, and the verdicts on Doubling, which are worked out apart from the proved test of a pairing.
- They don't rule out a crash or a hang. That there's none is only tested.
- They assume that the play was consistent to begin with, which the page checks whenever it casts.

The tests of the rules draw plays at random, and compare the answers with a slow, plain model or
with a judge that tries every possibility. The page tests read the views back from plays that were
worked out by hand. How the printout breaks into sheets of paper has no test.

## The code

It's all in `site/src`. The tests of a file are beside it.

| Where | What it holds |
|-|-|
| `rules/` | The rules are plain values and functions. A `Play` is laid flat in a `prompt_book` and staged into a `RunningOrder`. `search` and `easing` choose the actors, and `Casting` keeps what the rules allow of that. For a plan, `dealing` and `sharing` find who plays what, `fitting` turns that into write-outs, and `Plan` checks them. |
| `store.stet`, `desk.stet` | The first saves the open play and the kept one in the browser. The second is where the views read them. |
| `editing.stet`, `replacing.stet`, `history.stet` | These change the open play, put another in its place, and undo either. |
| `consent.stet`, `question.stet` | The first gets a yes that still applies to the play. The second draws the question and hears its keys. |
| `survey.stet`, `planner.stet` | These look for moves and for a plan, in the background. |
| `wording/` | It has the names of things, the shared phrases, and the words of the questions and notices. |
| `views/` | Each view is beside its styles. |
| `testing/` | The page tests share these plays, steps and ways of reading the page. |

Keep the spec functions, and the tests' models and judges, apart from the code that they check,
however alike they look.

The page uses Stet's look, tree view, panes, data table, undo, uploads, icons, dialogs, toasts,
tabs, menus, tooltips, shortcuts and MultiSelect. It leaves out these parts.

- `dialog.confirm` has buttons that can be pressed by a space that was typed for a field, so
  questions are drawn in Stet's `AlertDialog` instead.
- `extra/sortable` isn't needed, since the outline is a tree, which `tree_view/movable` drags.
- `extra/data_table` doesn't suit the doubling grid, which has no rows to sort or filter, or a plan
  and the write-outs, which are lists in running order.
- `extra/zoomable` isn't used for the charts, which scroll sideways so that the actors' names stay
  in view.
