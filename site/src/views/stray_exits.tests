import test_tabs { BrowserTab, css, open_tab }
import ../testing/plays { sleeper }
import ../testing/steps { cut, enter, open_saved, row }

with test_tabs

const kept_on = "Sleeper is kept on until an exit from “Waking”."

fn listed(tab: BrowserTab) -> List<Text> { tab.texts(css(".stray-exits li")) }

test "an exit that keeps someone on is listed, and a click shows its section, even on a phone" {
  tab = open_saved(sleeper)
  tab.resize(each(1280, 390), 800)
  expect listed(tab) == [kept_on]
  tab.click(kept_on)
  expect tab.value("Title") == "Waking"
  expect tab.is_visible(
    "Sleeper would have left before this exit, so is counted as staying on for it."
  )
}

test "there's no list once she enters in that scene, or in the sample" {
  expect not open_tab("/").is_visible("Exits to check")
  tab = open_saved(sleeper)
  expect tab.is_visible("Exits to check")
  tab.click(row("Waking"))
  enter(tab, "Enter at the start", "Sleeper")
  expect not tab.is_visible("Exits to check")
}

test "an exit with no entrance is listed too, in the order of the script" {
  tab = open_saved(sleeper)
  tab.click(row("Bed"))
  enter(tab, "Exit at the end", "Thief, Sleeper")
  expect listed(tab)
    == ["Thief exits from “Bed” without entering.", "Sleeper exits from “Waking” without entering."]
}

test "an exit is listed even if it's cut, since it still counts" {
  tab = open_saved(sleeper)
  cut(tab, each("Waking", "Act 1"))
  expect listed(tab) == [kept_on]
}

test "an exit that a file gives an intermission can be found and removed" {
  tab = open_saved(
    sleeper.replace(`"scene", "title": "Waking"`, `"intermission", "title": "Waking"`)
  )
  tab.click(kept_on)
  expect tab.has_text(css(".inspector"), "Sleeper would have left before this exit")
  tab.click(css(".cues-exit .chip-remove"))
  expect listed(tab) == []
}
