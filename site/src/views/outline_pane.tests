import test_tabs { BrowserTab, css, role }
import ../testing/plays { open_tower, tower }
import ../testing/readings { cast_list, figures, outline_rows, pinned_roles }
import ../testing/steps { cut, enter, open_saved, pin, row }

with test_tabs

test "each row has the running time of all that's in it" {
  expect outline_rows(open_tower())
    == "Act 1 13:00 Dawn 5:00 Tower 6:00 Stairs 2:00 Haunting 4:00 "
      + "Gate 2:00 Intermission 10:00 Act 2 2:00 Feast 2:00"
}

test "cutting the Ghost's passage frees Ann for the Guard, until it's restored" {
  tab = open_tower()
  cut(tab, "Haunting")
  expect outline_rows(tab).starts_with("Act 1 9:00 Dawn 5:00 Tower 2:00 Stairs 2:00 Haunting cut")
  expect cast_list(tab) == "Ann King Guard Bob Fool"
  expect figures(tab) == ["3 of 3", "2", "0", "2", "21:00"]
  expect tab.is_visible("Never on stage, so not cast: Ghost.")
  tab.click("Restore Haunting")
  expect cast_list(tab) == "Ann King Ghost Bob Fool Nobody Guard"
}

test "a cut that takes away a pinned actor's changing time has to be agreed" {
  tab = open_tower()
  pin(tab, "Ghost", "Ann")
  cut(tab, "Stairs")
  expect tab.has_text(css("dialog"), "with 0:00 off stage for a change that takes 1:30.")
  tab.click("Leave things as they are")
  expect figures(tab)[4] == "25:00" and pinned_roles(tab) == ["King", "Ghost"]

  cut(tab, "Stairs")
  tab.click("Unpin Ghost and go on")
  expect cast_list(tab) == "Ann King Guard Bob Fool Nobody Ghost"
}

test "a scene is moved with the keys" {
  tab = open_tower()
  tab.click(row("Gate"))
  tab.press("alt+shift+up")
  expect outline_rows(tab).starts_with("Act 1 13:00 Dawn 5:00 Gate 2:00 Tower 6:00")
  expect tab.texts(css(".entry-number")) == ["1.1", "1.2", "1.3", "2.1"]
  expect tab.texts("Select Gate") == ["1.2"]
}

test "a scene is dragged into another act, but not into a scene" {
  tab = open_tower()
  tab.drag(row("Gate"), row("Dawn"))
  expect tab.is_visible("A scene goes in an act, or between acts.") and tab.is_disabled("Undo")
  tab.drag(row("Gate"), row("Act 2"))
  expect outline_rows(tab).contains("Intermission 10:00 Act 2 4:00")
}

test "new sections go beside or inside the selected one" {
  tab = open_tower()
  tab.click("Select Dawn")
  tab.click("Add scene")
  tab.click("Add passage")
  expect outline_rows(tab).starts_with("Act 1 18:00 Dawn 5:00 Scene 1.2 5:00 Passage 1 5:00 Tower")
}

test "a new scene runs as long as its passages, and any lead-in that it's given" {
  tab = open_tower()
  tab.click(row("Feast"))
  tab.click("Add scene")
  tab.click("Add passage")
  expect outline_rows(tab).ends_with("Scene 2.2 5:00 Passage 1 5:00") and figures(tab)[4] == "30:00"

  enter(tab, "Running time", "2:00")
  tab.click("Add passage")
  expect outline_rows(tab).ends_with("Scene 2.2 4:00 Passage 1 2:00 Passage 2 2:00")
  expect figures(tab)[4] == "29:00" and tab.count(css(".entry-lead-in")) == 0

  tab.click(row("Scene 2.2"))
  enter(tab, "Lead-in", "1:00")
  expect rows_with_lead_ins(tab).contains("Scene 2.2 1:00 lead-in 5:00 Passage 1 2:00")
}

fn rows_with_lead_ins(tab: BrowserTab) -> Text {
  tab.texts(css(".entry-name, .entry-lead-in, .entry-time")).join(" ")
}

test "the lead-ins of a saved act and scene are kept and shown, unless they're cut" {
  tab = open_saved(
    tower
      .replace(`"title": "Tower",`, `"title": "Tower", "length": 45,`)
      .replace(`{"id": 1,`, `{"id": 1, "length": 60,`)
  )
  expect rows_with_lead_ins(tab)
    .starts_with("Act 1 1:00 lead-in 14:45 Dawn 5:00 Tower 0:45 lead-in 6:45 Stairs 2:00")
  cut(tab, "Tower")
  expect rows_with_lead_ins(tab).contains("Dawn 5:00 Tower cut Stairs cut")
}

test "a scene's first passage takes over its time, and one Undo gives that back" {
  tab = open_tower()
  before = outline_rows(tab)
  tab.click(row("Dawn"))
  tab.click("Add passage")
  expect outline_rows(tab).starts_with("Act 1 13:00 Dawn 5:00 Passage 1 5:00 Tower")
  expect tab.is_visible(role(:img, "King, 0:00 to 5:00")) and figures(tab)[4] == "25:00"
  tab.click(row("Dawn"))
  expect tab.value("Lead-in") == "0:00"

  tab.click("Undo")
  expect outline_rows(tab) == before and tab.value("Running time") == "5:00"
}

test "untitled passages are told apart by their numbers, and by who enters" {
  tab = open_saved(tower.replace(`"Stairs"`, `""`).replace(`"Haunting"`, `""`))
  expect outline_rows(tab).contains("Tower 6:00 Passage 1 2:00 Passage 2 4:00")
  expect tab.has_text(css(".tight-changes"), "before Passage 2 of “Tower”")

  tab.click(row("Passage 2"))
  enter(tab, "Enter at the start", "Page")
  expect tab.texts(css(".inspector h3")) == ["Passage 2"]
  expect tab.texts(css(".entry-cues")) == ["Enter Ghost, Page"]
}
