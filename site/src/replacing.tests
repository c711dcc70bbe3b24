// Putting another play in place of the open one, and bringing back the one that was replaced.
import random
import test_tabs { BrowserTab, css, open_tab }
import ./testing/plays { open_tower, sleeper }
import ./testing/readings { cast_list, figures, file_commands, pinned_roles, saved_text }
import ./testing/steps { choose, enter, open_file, replace_by }

with test_tabs

// Returns the title of the play that File offers to bring back.
fn kept_title(tab: BrowserTab) -> Text? {
  file_commands(tab).filter_map(it => it.strip_prefix("Bring back “")?.replace("”", "")).first()
}

test "a replaced play outlasts another tab's edit and a reload, and comes back as it was" {
  set_time_limit(2m)
  (tab, other) = (open_tower(), open_tab("/"))
  replace_by(tab, "Start a new play")
  other.click("Add act")
  tab.reload()
  expect kept_title(tab) == "The Tower" and kept_title(other) == "The Tower"

  replace_by(tab, "Bring back “The Tower”")
  expect cast_list(tab) == "Ann King Ghost Bob Fool Nobody Guard"
  expect pinned_roles(tab) == ["King"] and figures(tab)[0] == "3 of 4"
  expect kept_title(tab) == "Untitled play" and kept_title(other) == "Untitled play"
  replace_by(other, "Bring back “Untitled play”")
  expect tab.texts(css(".entry-name")) == ["Act 1"]
}

test "it outlasts more edits than Undo remembers" {
  set_time_limit(5m)
  tab = open_tower()
  replace_by(tab, "Start a new play")
  for count in 0..200 { enter(tab, "Title of the play", "{count % 10}") }
  expect kept_title(tab) == "The Tower"
}

test "only a play that's been worked on displaces it, and the question says so first" {
  set_time_limit(2m)
  tab = open_tower()
  for command in ["Start a new play", "Open the sample", "Start a new play"] {
    replace_by(tab, command)
  }

  expect kept_title(tab) == "The Tower"
  enter(tab, "Title of the play", "Mine")
  choose(tab, "Open the sample")
  expect tab.has_text(css("dialog"), "“The Tower” would be lost")
  tab.click("Cancel")
  expect kept_title(tab) == "The Tower"
  replace_by(tab, "Open the sample")
  expect kept_title(tab) == "Mine"
}

test "a play that's replaced by its own file isn't kept, and leaves nothing to undo" {
  tab = open_tower()
  choose(tab, "Save to a file")
  open_file(tab, tab.downloads()[0].body)
  expect tab.is_visible("It has no changes to keep.")
  tab.click("Replace it")
  expect kept_title(tab) is none and tab.is_disabled("Undo")
}

test "a play with no title still has a name as a file, and when it's offered back" {
  tab = open_tower()
  enter(tab, "Title of the play", "")
  choose(tab, "Save to a file")
  expect tab.downloads().map(file => file.name) == ["Play.json"]
  replace_by(tab, "Start a new play")
  expect file_commands(tab).has("Bring back “Untitled play”")
}

const new_title = "Untitled play"
const sample_title = "The Wreck of the Marigold"

// Every edit here gives a play a title of its own, so a title stands for all that's in the play.
data Titles { open: Text, kept: Text? = none }

type Source = new | sample | file | kept

// Chooses a play from File, and returns its title.
fn choose_from(tab: BrowserTab, source: Source, kept: Text?) -> Text {
  match (source, kept) {
    (:kept, some(title)) => {
      choose(tab, "Bring back “{title}”")
      title
    }
    (:file, _) => {
      open_file(tab, sleeper)
      "The Sleeper"
    }
    (:sample, _) => {
      choose(tab, "Open the sample")
      sample_title
    }
    else => {
      choose(tab, "Start a new play")
      new_title
    }
  }
}

// Agrees to a replacement, having checked that the question names just the play that it loses.
fn replace_from(tab: BrowserTab, source: Source, was: Titles, has_room: Bool = true) -> Titles {
  open = choose_from(tab, source, was.kept)
  is_own_work = was.open != new_title and was.open != sample_title and was.open != open
  now = Titles { open, kept: if is_own_work and has_room { was.open } else { was.kept } }

  question = tab.texts(css("dialog")).join("")
  own: List<Text?> = [if is_own_work { was.open } else { none }, was.kept]
  lost = own.filter_map(it => it).filter(it => it != now.open and it != now.kept)
  expect lost.all(title => question.contains("“{title}” would be lost"))
  expect question.contains("lost") == not lost.is_empty()
  expect question.contains("File will offer") == (is_own_work and has_room)
  tab.click("Replace it")
  now
}

type Step = replace | replace_without_room | edit_title | undo | reload | change_tab

test "whatever is done in two tabs, no play goes unless the question said that it would" {
  set_time_limit(5m)
  var rng = random.new(u64(each(0..4))), tabs = [open_tower(), open_tab("/")]
  enter(tabs[0], "Title of the play", "First")
  var now = Titles { open: "First" }, earlier = List<Titles>(), saves = Map<Text, Text?>()
  for count in 0..24 {
    (tab, was) = (copy tabs[0], copy now)
    source = if rng.below(3) == 0 { Source.kept } else { Source.all[rng.below(4)] }
    match if rng.below(3) == 0 { Step.replace } else { Step.all[rng.below(6)] } {
      :replace => {
        now = replace_from(tab, source, was)
        if now.open != was.open { earlier.push(was) }
      }
      :replace_without_room => {
        tab.set_storage_full(true)
        _ = replace_from(tab, source, was, has_room: false)
        expect kept_title(tab) == was.kept
        tab.set_storage_full(false)
        tab.reload()
        earlier.clear()
      }
      :edit_title => {
        now.open = "{count}"
        enter(tab, "Title of the play", now.open)
        earlier.push(was)
      }
      :undo => if earlier.pop() is some(step) {
        tab.click("Undo")
        now = Titles { ..step, kept: if step.kept is none { was.kept } else { step.kept } }
      }
      :reload => {
        tab.reload()
        earlier.clear()
      }
      :change_tab => {
        tabs.swap(0, 1)
        tabs[0].reload()
        earlier.clear()
      }
    }

    for it in tabs {
      expect Titles { open: it.value("Title of the play"), kept: kept_title(it) } == now
    }

    saved = saved_text(tab)
    expect saves.get_or_insert(now.open, saved) == saved
  }
}

test "undoing a bringing back keeps both plays, and waits until there's room for that" {
  set_time_limit(2m)
  tab = open_tower()
  replace_by(tab, "Start a new play")
  enter(tab, "Title of the play", "Mine")
  replace_by(tab, "Bring back “The Tower”")
  for (command, open, kept) in [("Undo", "Mine", "The Tower"), ("Redo", "The Tower", "Mine")] {
    tab.set_storage_full(true)
    tab.click(command)
    expect tab.is_visible(no_room) and kept_title(tab) == open
    tab.set_storage_full(false)
    tab.click(command)
    expect tab.value("Title of the play") == open and kept_title(tab) == kept
  }
}

const no_room = "Nothing was done, since this browser has no room for both plays."

test "a play isn't replaced if the room to keep it has gone since the question" {
  tab = open_tower()
  choose(tab, "Start a new play")
  tab.set_storage_full(true)
  tab.click("Replace it")
  expect tab.is_visible(no_room) and tab.value("Title of the play") == "The Tower"
}

test "a yes doesn't displace a play that another tab has kept since the question" {
  tab = open_tower()
  choose(tab, "Start a new play")
  tab.store(:unsent, "kept_play", sleeper, is_heard: each(true, false))
  tab.click("Replace it")
  expect tab.value("Title of the play") == "The Tower" and kept_title(tab) == "The Sleeper"
}
