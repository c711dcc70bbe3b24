# Scenes for a Small Cast

A page for a director who has more parts than actors. Outline the play, and it works out which roles
one actor can double, proposes a casting, marks the tight changes, and shows where moving a scene or
the intermission would rescue a pairing. It opens with a sample of twenty-three parts for nine
actors, which is one butler short.

It has no server, and keeps the play in the browser. It's written in Stet, whose pages are
experimental, and it has been tried only in Chromium.

    stet run --watch    # serves the page
    stet test           # runs the tests, some of them in Chromium
    stet prove          # proves the claims

## Using it

- **Outline.** Add acts, scenes, passages and intermissions. Drag one to move it, or cut it with the
  scissors. Select one to set its running time (`4:30`, `4` or `45s`), its entrances and its exits.
  A name that's new becomes a role.
- **Casting** charts each actor's evening. Click a role to pin it. If a role is uncovered, the page
  says why, and offers moves that would cover more.
- **Doubling** has a square for every pair of roles, with the moves that would rescue a near miss.
- **On stage** charts each role's evening.
- **Roles** has the costume times, and the actors who should never be proposed for a role.
- **Company** has the actors, each with a running sheet to print.
- **File** starts a new play, or saves or opens one. Ctrl+Z undoes an edit, and Ctrl+Shift+Z redoes it.

## How it reads the brief

The brief leaves these open.

- Entrances are at the start of a section and exits are at its end. A section's own time plays
  before whatever is nested in it.
- A character stays on until they exit, or until the end of the scene that they entered in. An
  entrance on an act, or on a passage between its scenes, lasts for the act. Nobody is on stage in an
  intermission, and all of it counts as changing time.
- A cut removes time, and never changes who is in the passages that are left. So an entrance or an
  exit still counts when its passage is cut.
- Someone who exits without entering is counted as on stage for that section, whose details say so.
- A costume time belongs to the role that's being changed into. Exactly enough time is enough, and a
  change is tight with under a minute to spare, or whatever margin you set.
- An edit could make two of an actor's pins clash, so that one rule would have to give. The page
  refuses that edit, unless you agree to give up a pin. A pin on a role that's cut waits for it to
  return, and a pin overrides "never propose".
- When there aren't enough actors, it tries to leave out as little stage time as it can. After that it
  prefers to give everyone a role, to avoid tight changes, to keep its last proposal, and to share
  out the work.
- A suggested move never breaks a pin, changes who is in a scene, or starts or ends the evening with
  the intermission. It knows nothing of the plot.

## The rules, and what's proved

Given who is on stage in each stretch of the script, these are proved of every casting that the page
can hold (`rules/casting.stet` and `rules/production.stet`).

1. **No actor has two roles that are on stage together, or that are separated by too little
   changing time.** No pairing that has the time is refused, either.
2. **Pinned casting is never altered.** A pinned role that's still in the show is played by its
   actor. No edit or recasting changes a pin, except one that sets or removes that very pin. Undo and
   opening a play replace the whole play, with its pins.
3. **Every role left after cuts has one actor, or is in the list of uncovered roles, once.** A role
   is uncovered only if no actor could add it to those that they have, or those who could are ruled
   out. An actor who's proposed is in the company, and isn't ruled out.

These are only tested.

- **Who is on stage,** from the entrances, exits and cuts. Random edits to a nested outline are
  compared with a plain model, which also walks each actor through the evening.
- **That the casting covers as much as any could.** It matches trying every casting of five roles.
  The search has a limit on its steps, so on a large and crowded play it may miss a better one.
- **The rescues.** They match trying every move of five scenes. For an uncovered role, only the 150
  shortest moves that rescue a pairing are tried.
- **Which changes are tight, that the page asks before it unpins, saving, and what the views draw.**
  Page tests read these back from a small play that was worked out by hand. The printout has only
  been looked at.

With 60 roles, 16 actors and 200 sections, an edit took about half a second when it was timed by
hand, and the suggestions followed in about five.

## The code

It's all in `site/src`.

| Where | What |
|-|-|
| `rules/` | Plain values and functions. A `Play` is staged into a `RunningOrder`, `search` and `easing` propose a casting, and `Casting` keeps what the rules allow of it |
| `desk.stet` | The open play, its saving and its history |
| `survey.stet` | The search for rescues, which runs in the background |
| `wording.stet` | Names and sentences |
| `views/` | The views, each beside its styles |

It uses Stet's look, tree view, panes, data table, undo, uploads, icons, dialogs, toasts, tabs,
menus, tooltips, shortcuts and MultiSelect. It leaves these out:

- `extra/sortable`, since the outline is a tree, which `tree_view/movable` drags.
- `extra/data_table` for the doubling grid, which is a picture of every pair, with no rows to sort or
  filter.
- `extra/zoomable` for the charts, which scroll sideways so that the actors' names stay in view.
