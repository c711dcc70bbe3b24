// Saving a play to a file, opening one, and recovering a save that couldn't be read. What becomes
// of the play that's replaced is in replacing.tests.
import test_tabs { css, open_tab }
import ../testing/plays { open_tower, sleeper, tower }
import ../testing/readings { cast_list, file_commands, outline_rows, pinned_roles }
import ../testing/steps { choose, enter, open_file, open_saved, pin, replace_by, row }

with test_tabs

test "a play that's saved to a file opens with its pins in another browser" {
  tab = open_tower()
  pin(tab, "Guard", "Ann")
  enter(tab, "Title of the play", "The Keep")
  choose(tab, "Save to a file")
  download = tab.downloads()[0]
  expect download.name == "The Keep.json"

  other = open_tab("/", browser: "home")
  open_file(other, download.body)
  other.click("Replace it")
  expect cast_list(other) == "Ann King Guard Bob Fool Nobody Ghost"
  expect pinned_roles(other) == ["King", "Guard"]
}

test "a wrong file, a change of mind and an Undo all leave the play as it was" {
  tab = open_tower()
  choose(tab, "Start a new play")
  tab.click("Cancel")
  replace_by(tab, "Open the sample")
  tab.click("Undo")
  open_file(tab, `{"title": "Shopping"}`)
  expect tab.is_visible("That isn't a play saved from this page, or it has been damaged.")
  expect tab.value("Title of the play") == "The Tower"
}

test "a file with the largest next_id takes a new scene, and is still there after a reload" {
  tab = open_tab("/")
  open_file(tab, sleeper.replace(`"next_id": 30`, `"next_id": 9223372036854775807`))
  tab.click("Replace it")
  tab.click("Add scene")
  enter(tab, "Title", "Breakfast")
  tab.reload()
  expect tab.value("Title of the play") == "The Sleeper"
  expect outline_rows(tab).ends_with("Waking 5:00 Breakfast 5:00")
}

test "a file that lists a role twice in a cue opens with it there once" {
  (scene, cue) = each(("Bed", `"enters": [11`), ("Waking", `"exits": [11`))
  tab = open_tab("/")
  open_file(tab, sleeper.replace(cue, "{cue}, 11"))
  tab.click("Replace it")
  tab.click(row(scene))
  expect tab.texts(css(".cues .chip")) == ["Sleeper ×"]
}

test "a save that can't be read is reported" {
  tab = open_saved("nonsense")
  expect tab.has_text(css(".alert"), "couldn't be read")
}

// Ann is pinned to the King and the Fool, as if an earlier version had let her play both.
const overpinned = tower.replace("[[11, 21]]", "[[11, 21], [12, 21]]")

test "a file whose pins clash opens once the director gives one up" {
  tab = open_tab("/")
  open_file(tab, overpinned)
  tab.click("Replace it")
  tab.click("Leave things as they are")
  expect tab.is_visible("“The Tower” wasn't opened.")
  expect tab.value("Title of the play") == "The Wreck of the Marigold"

  open_file(tab, overpinned)
  tab.click("Replace it")
  tab.click("Unpin King and go on")
  expect tab.value("Title of the play") == "The Tower" and pinned_roles(tab) == ["Fool"]
}

const recovery = "Recover the unread play"

test "whatever was saved can be got back, even after working on the sample in its place" {
  set_time_limit(2m)
  saved: Text = each(overpinned, tower.first_bytes(200), tower.replace("[13]", "[77]"))
  tab = open_tab("/")
  expect not file_commands(tab).has(recovery)
  tab.store(:unsent, "play", saved)
  tab.reload()
  if each(false, true) { enter(tab, "Title of the play", "Doodle") }

  expect file_commands(tab).has(recovery)
  choose(tab, recovery)
  if saved == overpinned {
    tab.click("Replace it")
    tab.click("Unpin King and go on")
    tab.reload()
    expect tab.value("Title of the play") == "The Tower" and pinned_roles(tab) == ["Fool"]
  } else {
    expect tab.downloads().map(file => file.body) == [saved.into_bytes()]
  }
}

test "a save that has Ann pinned to both is recovered by giving up one pin" {
  tab = open_saved(sleeper.replace(`"pins": []`, `"pins": [[11, 21], [12, 21]]`))
  replace_by(tab, recovery)
  tab.click("Unpin Thief and go on")
  tab.reload()
  expect tab.value("Title of the play") == "The Sleeper" and pinned_roles(tab) == ["Sleeper"]
}
