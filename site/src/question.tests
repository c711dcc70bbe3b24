import test_tabs { BrowserTab, css }
import ./small_play { chips, open_small_play, pin, pinned_roles, row, type_on }

with test_tabs

pub const not_taken = "What you typed while the question was open wasn't taken."

pub fn is_asking(tab: BrowserTab) -> Bool { tab.is_visible(css("dialog")) }

fn select_with_ghost_pinned(section: Str) -> BrowserTab {
  tab = open_small_play()
  pin(tab, "Ghost", "Ann")
  tab.click(row(section))
  tab
}

test "a name that's typed after a running time doesn't give up a pin" {
  set_time_limit(2m)
  tab = select_with_ghost_pinned("Stairs")
  tab.type("Running time", "1")
  for _ in 0..each(1, 2, 3) { tab.press("tab") }
  type_on(tab, "Old Zeb")
  tab.press("enter")
  expect is_asking(tab) and pinned_roles(tab) == ["King", "Ghost"]

  if each(true, false) {
    tab.click("Unpin Ghost and go on")
  } else {
    tab.press("tab")
    if not tab.is_focused("Unpin Ghost and go on") { tab.press("tab") }
    tab.press("enter")
  }

  expect tab.value("Running time") == "1:00" and pinned_roles(tab) == ["King"]
  expect tab.is_visible(not_taken) and not tab.screen().contains("Zeb")
}

test "an entrance that clashes with a pin waits for an answer, and isn't dropped without a word" {
  tab = select_with_ghost_pinned("Dawn")
  tab.focus("Enter at the start")
  type_on(tab, "Cook, Ghost, Guard")
  tab.press("enter")
  expect is_asking(tab)

  tab.press("escape")
  expect chips(tab, "entrance") == "King, Fool, Cook" and pinned_roles(tab) == ["King", "Ghost"]
  expect tab.is_visible("Ghost wasn't added to the entrances of “Dawn”.")
  expect tab.is_visible(not_taken) and tab.value("Enter at the start") == ""
}
