import test_tabs { BrowserTab, css, open_tab }
import ./small_play { cast_list, choose, enter, figures, open_small_play, pinned_roles }

with test_tabs

fn replace_by(tab: BrowserTab, command: Str) {
  choose(tab, command)
  tab.click("Replace it")
}

// Returns the title of the play that File offers to bring back.
fn offered(tab: BrowserTab) -> Text? {
  tab.click("File")
  commands = tab.texts(css(".play-menu button"))
  tab.press("escape")
  commands.filter_map(it => it.strip_prefix("Bring back “")?.replace("”", "")).first()
}

test "a replaced play outlasts another tab's edit and a reload, and comes back as it was" {
  set_time_limit(2m)
  (tab, other) = (open_small_play(), open_tab("/"))
  replace_by(tab, "Start a new play")
  other.click("Add act")
  tab.reload()
  expect offered(tab) == "The Tower" and offered(other) == "The Tower"

  replace_by(tab, "Bring back “The Tower”")
  expect cast_list(tab) == "Ann King Ghost Bob Fool Nobody Guard"
  expect pinned_roles(tab) == ["King"] and figures(tab)[0] == "3 of 4"
  expect offered(tab) == "Untitled play" and offered(other) == "Untitled play"
  replace_by(other, "Bring back “Untitled play”")
  expect tab.texts(css(".entry-name")) == ["Act 1"]
}

test "it outlasts more edits than Undo remembers" {
  set_time_limit(5m)
  tab = open_small_play()
  replace_by(tab, "Start a new play")
  for count in 0..200 { enter(tab, "Title of the play", "{count % 10}") }
  expect offered(tab) == "The Tower"
}

test "only a play that's been worked on displaces it, and the question says so first" {
  set_time_limit(2m)
  tab = open_small_play()
  for command in ["Start a new play", "Open the sample", "Start a new play"] {
    replace_by(tab, command)
  }

  expect offered(tab) == "The Tower"
  enter(tab, "Title of the play", "Mine")
  choose(tab, "Open the sample")
  expect tab.has_text(css("dialog"), "“The Tower” would be lost")
  tab.click("Cancel")
  expect offered(tab) == "The Tower"
  replace_by(tab, "Open the sample")
  expect offered(tab) == "Mine"
}
