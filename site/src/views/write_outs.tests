import test_tabs { BrowserTab, css, role }
import ../testing/plays { open_tower, sleeper, tower }
import ../testing/readings { cast_list, figures, is_on_just, pinned_roles, write_outs }
import ../testing/steps { click_each, cut, open_saved, pin, row, write_out }

with test_tabs

const three_scenes: List<Text> = [
  "Sleeper, out of “Lobby”",
  "Sleeper, out of “Theft”",
  "Sleeper, out of “Hall”",
]

test "writing the Sleeper out of three scenes lets Ann rob her, and that's saved and printed" {
  tab = open_saved(sleeper)
  expect not tab.is_visible("Written out")
  write_out(tab, "Sleeper", "Theft")
  expect is_on_just(tab, "Sleeper", ["0:00 to 7:00", "12:00 to 19:00"])
  expect cast_list(tab) == "Ann Sleeper Nobody Thief"

  write_out(tab, "Sleeper", "Hall")
  write_out(tab, "Sleeper", "Lobby")
  expect is_on_just(tab, "Sleeper", ["0:00 to 5:00", "14:00 to 19:00"])
  expect cast_list(tab) == "Ann Sleeper Thief" and figures(tab)[4] == "19:00"
  expect tab.is_visible("Sleeper is kept on until an exit from “Waking”.")

  tab.reload()
  expect tab.is_visible("Written out") and write_outs(tab) == three_scenes
  tab.set_printing(true)
  expect tab.texts(css("p")) == ["Written out: {three_scenes.join("; ")}"]
  expect tab.texts(css(".when")) == ["0:00–5:00", "7:00–12:00", "14:00–19:00"]
}

test "restoring her to Lobby has to be agreed while Ann is pinned to both" {
  tab = open_saved(sleeper)
  for scene in ["Theft", "Lobby", "Hall"] { write_out(tab, "Sleeper", scene) }
  pin(tab, "Sleeper", "Ann")
  pin(tab, "Thief", "Ann")
  tab.click("Restore Sleeper, out of “Lobby”")
  expect tab.is_visible("One actor couldn't play both Sleeper and Thief")
  tab.click("Leave things as they are")
  expect write_outs(tab) == three_scenes and pinned_roles(tab) == ["Sleeper", "Thief"]

  tab.click("Restore Sleeper, out of “Lobby”")
  tab.click("Unpin Thief and go on")
  expect write_outs(tab) == three_scenes[1..] and cast_list(tab) == "Ann Sleeper Nobody Thief"
}

test "a write-out moves with its scene, covers a new passage, and goes when the scene does" {
  tab = open_tower()
  write_out(tab, "Fool", "Tower")
  expect is_on_just(tab, "Fool", ["0:00 to 5:00", "11:00 to 13:00", "23:00 to 25:00"])
  expect is_on_just(tab, "Ghost", ["7:00 to 11:00"])
  expect tab.count(css(".entry-without")) == 1 and tab.is_visible(role(:img, "Without Fool"))

  tab.click("Move later")
  expect is_on_just(tab, "Fool", ["0:00 to 7:00", "23:00 to 25:00"])
  tab.click("Add passage")
  expect is_on_just(tab, "Fool", ["0:00 to 7:00", "25:00 to 27:00"])
  expect tab.texts(css(".on-stage")) == ["It opens with Ghost on stage."]

  tab.click(row("Tower"))
  tab.click("Delete this scene")
  expect write_outs(tab) == []
  tab.click("Undo")
  expect write_outs(tab) == ["Fool, out of “Tower”"]
}

test "the King is written out of the whole play, and his pin waits for him" {
  tab = open_tower()
  write_out(tab, "Fool", "Dawn")
  click_each(tab, ["Roles", "Write out King"])
  expect figures(tab)[0] == "2 of 3"
  expect tab.texts(css(".player"))[0] == "Never on stage (pinned to Ann)"
  tab.click("Casting")
  expect write_outs(tab) == ["King, out of the whole play", "Fool, out of “Dawn”"]

  tab.click(css(".inspector li:last-child button"))
  click_each(tab, ["Roles", "Restore King"])
  expect figures(tab)[0] == "3 of 4" and tab.texts(css(".player"))[0] == "Ann (pinned)"
}

test "a role that's deleted takes its write-outs from the outline and the details" {
  tab = open_tower()
  write_out(tab, "Fool", "Tower")
  write_out(tab, "Ghost", "Tower")
  expect tab.is_visible(role(:img, "Without Fool and Ghost"))
  click_each(tab, ["Roles", "Delete Fool"])
  expect tab.is_visible(role(:img, "Without Ghost"))
  expect tab.texts(css(".inspector .write-out")) == ["Ghost, out of “Tower”"]
}

fn offered(tab: BrowserTab, section: Str) -> List<Text> {
  tab.click(row(section))
  tab.click("Write a role out")
  names = tab.texts(css("[role=menuitem]"))
  tab.press("escape")
  names
}

test "a section offers whoever is on in any of it, and says who is kept off from further out" {
  tab = open_tower()
  expect offered(tab, "Tower") == ["Fool", "Ghost"]
  write_out(tab, "Fool", "Tower")
  write_out(tab, "King", "Act 1")
  expect offered(tab, "Haunting") == ["Ghost"]
  expect tab.texts(css(".inspector .write-out")) == ["Fool, out of “Tower”"]

  cut(tab, "Haunting")
  expect offered(tab, "Act 1") == ["Fool", "Guard"] and offered(tab, "Haunting") == ["Ghost"]
}

test "an entrance that's written out is struck through, until that's undone" {
  tab = open_saved(tower.replace(`"Haunting"`, `""`))
  write_out(tab, "Ghost", "Tower")
  expect tab.texts(css(".entry-cues del")) == ["Ghost"]
  tab.click("Undo")
  expect tab.count(css(".entry-cues del")) == 0 and write_outs(tab) == []
}

test "the write-outs are still listed when they leave nobody on stage" {
  tab = open_saved(sleeper)
  for name in ["Sleeper", "Thief"] { write_out(tab, name, "Act 1") }
  expect tab.is_visible("The stage is bare")
  expect write_outs(tab) == ["Sleeper, out of Act 1", "Thief, out of Act 1"]
}
