import test_tabs { BrowserTab, css }
import ./testing/plays { open_tower, tower }
import ./testing/readings { chips, is_asking, pinned_roles }
import ./testing/steps { enter, open_saved, pin, row, type_on }

with test_tabs

pub const typing_notice = "What you typed while the question was open wasn't taken."

fn select_with_ghost_pinned(section: Str) -> BrowserTab {
  tab = open_tower()
  pin(tab, "Ghost", "Ann")
  tab.click(row(section))
  tab
}

test "a name that's typed after a running time doesn't give up a pin" {
  set_time_limit(2m)
  tab = select_with_ghost_pinned("Stairs")
  tab.type("Running time", "1")
  for _ in 0..each(1, 2, 3) { tab.press("tab") }
  type_on(tab, "Old Zeb")
  tab.press("enter")
  expect is_asking(tab) and pinned_roles(tab) == ["King", "Ghost"]

  if each(true, false) {
    tab.click("Unpin Ghost and go on")
  } else {
    tab.press("tab")
    if not tab.is_focused("Unpin Ghost and go on") { tab.press("tab") }
    tab.press("enter")
  }

  expect tab.value("Running time") == "1:00" and pinned_roles(tab) == ["King"]
  expect tab.is_visible(typing_notice) and not tab.screen().contains("Zeb")
}

test "an entrance that clashes with a pin waits for an answer, and isn't dropped without a word" {
  tab = select_with_ghost_pinned("Dawn")
  tab.focus("Enter at the start")
  type_on(tab, "Cook, Ghost, Guard")
  tab.press("enter")
  expect is_asking(tab) and tab.has_text(css("dialog"), "What you typed wasn't taken.")

  tab.press("escape")
  expect chips(tab, "entrance") == "King, Fool, Cook" and pinned_roles(tab) == ["King", "Ghost"]
  expect tab.is_visible("Ghost wasn't added to the entrances of “Dawn”.")
  expect tab.is_visible(typing_notice) and tab.value("Enter at the start") == ""
}

test "a name that's entered by Tab waits for an answer too" {
  tab = select_with_ghost_pinned("Dawn")
  tab.type("Enter at the start", "Ghost")
  tab.press("tab")
  tab.press("enter")
  expect is_asking(tab)
  tab.click("Unpin King and go on")
  expect chips(tab, "entrance") == "King, Fool, Ghost" and pinned_roles(tab) == ["Ghost"]
}

test "a paste isn't taken either, and a click beside the question doesn't let the keys past it" {
  tab = select_with_ghost_pinned("Stairs")
  enter(tab, "Running time", "1")
  tab.point_at(css("dialog"), -50.0, -50.0)
  tab.pointer_down()
  tab.pointer_up()
  tab.press("ctrl+z")
  tab.paste(css("dialog h2"), "Old Zeb")
  tab.press("escape")
  expect pinned_roles(tab) == ["King", "Ghost"] and tab.is_visible(typing_notice)
}

// With no Fool, Bob can be pinned to both the Guard and a Cook who's at the feast.
const doubly_pinned = tower
  .replace(`"Fool"`, `"Cook"`)
  .replace(`300, "enters": [11, 12]`, `300, "enters": [11]`)
  .replace(`"enters": [12]`, `"enters": []`)
  .replace("[12, 14]", "[14]")
  .replace("[[11, 21]]", "[[11, 21], [13, 21], [12, 22], [14, 22]]")

test "the keys that answer one question don't answer the one that follows it" {
  tab = open_saved(doubly_pinned)
  tab.click(row("Feast"))
  tab.paste("Enter at the start", "Ghost, Guard")
  for key in ["shift+tab", "enter", "enter", "space"] { tab.press(key) }
  expect tab.has_text(css("dialog"), "both Cook and Guard")
  tab.press("escape")
  expect tab.is_visible("Ghost and Guard weren't added to the entrances of “Feast”.")
  expect pinned_roles(tab).size == 4 and tab.is_disabled("Undo")
}
