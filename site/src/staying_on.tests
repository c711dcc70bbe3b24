// Staying on stage from an entrance until an exit in a later scene, as the Sleeper does.
import test_tabs { css }
import ./testing/plays { sleeper }
import ./testing/readings { cast_list, is_on_just, pinned_roles }
import ./testing/steps { cut, enter, open_saved, pin, row }

with test_tabs

test "she's on from her entrance until her exit, so her actor can't rob her" {
  tab = open_saved(sleeper)
  expect is_on_just(tab, "Sleeper", ["0:00 to 19:00"])
  expect cast_list(tab) == "Ann Sleeper Nobody Thief"
  tab.click("Why can't anyone add Thief?")
  expect tab.is_visible("Sleeper and Thief are on stage together in “Theft”.")
}

test "she stays on into the next act, except in the intermission, even if her entrance is cut" {
  break_before_hall = `{"id": 7, "kind": "intermission", "title": "", "length": 600},`
    + `{"id": 8, "kind": "act", "title": ""}, {"id": 5,`
  tab = open_saved(
    sleeper
      .replace(`{"id": 5,`, break_before_hall)
      .replace(`"Hall", "parent": 1`, `"Hall", "parent": 8`)
      .replace(`"Waking", "parent": 1`, `"Waking", "parent": 8`)
  )
  expect is_on_just(tab, "Sleeper", ["0:00 to 12:00", "22:00 to 29:00"])
  cut(tab, "Bed")
  expect is_on_just(tab, "Sleeper", ["0:00 to 7:00", "17:00 to 24:00"])
}

test "she leaves after Bed if she enters again in Waking, or has exited already" {
  (scene, field) = each(("Waking", "Enter at the start"), ("Bed", "Exit at the end"))
  tab = open_saved(sleeper)
  tab.click(row(scene))
  enter(tab, field, "Sleeper")
  expect is_on_just(tab, "Sleeper", ["0:00 to 5:00", "14:00 to 19:00"])
  expect cast_list(tab) == "Ann Sleeper Thief"
}

test "and so she does if she has no exit" {
  expect is_on_just(open_saved(sleeper.replace(`, "exits": [11]`, "")), "Sleeper", ["0:00 to 5:00"])
}

test "removing the entrance that lets Ann play both her pins has to be agreed" {
  tab = open_saved(sleeper)
  tab.click(row("Waking"))
  enter(tab, "Enter at the start", "Sleeper")
  tab.press("escape")
  pin(tab, "Sleeper", "Ann")
  pin(tab, "Thief", "Ann")
  tab.click(css(".cues-entrance .chip-remove"))
  expect tab.has_text(css("dialog"), "they would be on stage together.")
  tab.click("Leave things as they are")
  expect tab.count(css(".cues-entrance .chip")) == 1 and pinned_roles(tab) == ["Sleeper", "Thief"]
  expect is_on_just(tab, "Sleeper", ["0:00 to 5:00", "14:00 to 19:00"])
}
