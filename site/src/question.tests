// The questions that the page asks, what answers one, and what a yes or a no then does.
import random
import test_tabs { BrowserTab, css, open_tab, wait }
import ./testing/plays { open_tower, tower }
import ./testing/readings { chips, is_asking, pinned_roles, saved_text }
import ./testing/steps { choose, click_each, cut, enter, open_saved, pin, row, type_on }

with test_tabs

const typing_notice = "What you typed while the question was open wasn't taken."

fn select_with_ghost_pinned(section: Str) -> BrowserTab {
  tab = open_tower()
  pin(tab, "Ghost", "Ann")
  tab.click(row(section))
  tab
}

test "a name that's typed after a running time doesn't give up a pin" {
  set_time_limit(2m)
  tab = select_with_ghost_pinned("Stairs")
  tab.type("Running time", "1")
  for _ in 0..each(1, 2, 3) { tab.press("tab") }
  type_on(tab, "Old Zeb")
  tab.press("enter")
  expect is_asking(tab) and pinned_roles(tab) == ["King", "Ghost"]

  if each(true, false) {
    tab.click("Unpin Ghost and go on")
  } else {
    tab.press("tab")
    if not tab.is_focused("Unpin Ghost and go on") { tab.press("tab") }
    tab.press("enter")
  }

  expect tab.value("Running time") == "1:00" and pinned_roles(tab) == ["King"]
  expect tab.is_visible(typing_notice) and not tab.screen().contains("Zeb")
}

test "an entrance that clashes with a pin waits for an answer, and isn't dropped without a word" {
  tab = select_with_ghost_pinned("Dawn")
  tab.focus("Enter at the start")
  type_on(tab, "Cook, Ghost, Guard")
  tab.press("enter")
  expect is_asking(tab) and tab.has_text(css("dialog"), "What you typed wasn't taken.")

  tab.press("escape")
  expect chips(tab, "entrance") == "King, Fool, Cook" and pinned_roles(tab) == ["King", "Ghost"]
  expect tab.is_visible("Ghost wasn't added to the entrances of “Dawn”.")
  expect tab.is_visible(typing_notice) and tab.value("Enter at the start") == ""
}

test "a name that's entered by Tab waits for an answer too" {
  tab = select_with_ghost_pinned("Dawn")
  tab.type("Enter at the start", "Ghost")
  tab.press("tab")
  tab.press("enter")
  expect is_asking(tab)
  tab.click("Unpin King and go on")
  expect chips(tab, "entrance") == "King, Fool, Ghost" and pinned_roles(tab) == ["Ghost"]
}

test "a paste isn't taken either, and a click beside the question doesn't let the keys past it" {
  tab = select_with_ghost_pinned("Stairs")
  enter(tab, "Running time", "1")
  tab.point_at(css("dialog"), -50.0, -50.0)
  tab.pointer_down()
  tab.pointer_up()
  tab.press("ctrl+z")
  tab.paste(css("dialog h2"), "Old Zeb")
  tab.press("escape")
  expect pinned_roles(tab) == ["King", "Ghost"] and tab.is_visible(typing_notice)
}

// With no Fool, Bob can be pinned to both the Guard and a Cook who's at the feast.
const doubly_pinned = tower
  .replace(`"Fool"`, `"Cook"`)
  .replace(`300, "enters": [11, 12]`, `300, "enters": [11]`)
  .replace(`"enters": [12]`, `"enters": []`)
  .replace("[12, 14]", "[14]")
  .replace("[[11, 21]]", "[[11, 21], [13, 21], [12, 22], [14, 22]]")

test "the keys that answer one question don't answer the one that follows it" {
  tab = open_saved(doubly_pinned)
  tab.click(row("Feast"))
  tab.paste("Enter at the start", "Ghost, Guard")
  for key in ["shift+tab", "enter", "enter", "space"] { tab.press(key) }
  expect tab.has_text(css("dialog"), "both Cook and Guard")
  tab.press("escape")
  expect tab.is_visible("Ghost and Guard weren't added to the entrances of “Feast”.")
  expect pinned_roles(tab).size == 4 and tab.is_disabled("Undo")
}

// Every question that the page asks, with the button that says yes, and the notice after a no.
table Occasion  | yes: Str                | not_done: Str {
  clashing_pin  | "Unpin King and go on"  | "Fool wasn't pinned to Ann."
  clashing_cut  | "Unpin Ghost and go on" | "“Stairs” wasn't cut."
  clashing_time | "Unpin Ghost and go on" | "The time of “Stairs” wasn't changed to 1:00."
  remove_actor  | "Remove"                | "Ann wasn't removed."
  remove_role   | "Remove"                | "King wasn't removed."
  replace_play  | "Replace it"            | "“The Tower” wasn't replaced."
}

fn raise(tab: BrowserTab, occasion: Occasion) {
  match occasion {
    :clashing_pin => pin(tab, "Fool", "Ann")
    :clashing_cut => {
      pin(tab, "Ghost", "Ann")
      cut(tab, "Stairs")
    }
    :clashing_time => {
      pin(tab, "Ghost", "Ann")
      tab.click(row("Stairs"))
      enter(tab, "Running time", "1")
    }
    :remove_actor => click_each(tab, ["Company", "Remove Ann"])
    :remove_role => click_each(tab, ["Roles", "Delete King"])
    :replace_play => choose(tab, "Start a new play")
  }
}

test "a yes that comes after another tab has changed the play leaves that tab's work alone" {
  set_time_limit(2m)
  occasion = each(Occasion.all)
  (tab, other) = (open_tower(), open_tab("/"))
  raise(tab, occasion)

  // The sample has the same ids as The Tower, for other things.
  steps: List<Text> = each(
    ["Cast King (pinned)", css(".choice", text: "Pin to Bob")],
    ["File", "Open the sample", "Replace it"],
  )
  click_each(other, steps)
  saved = saved_text(other)

  tab.click(occasion.yes)
  wait(1s)
  expect saved_text(other) == saved
  expect tab.is_visible("Nothing was done, since the play has been changed in another tab.")
}

const tab_keys: List<Text> = ["tab", "shift+tab"]
const pressing_keys: List<Text> = ["enter", "space"]
const other_keys: List<Text> = ["y", "N", ",", "backspace", "right", "down", "ctrl+z"]

test "no typing answers a question, and after a no the page says what wasn't done or taken" {
  set_time_limit(3m)
  occasion = each(Occasion.all)
  tab = open_tower()
  raise(tab, occasion)
  saved = saved_text(tab)

  var rng = random.new(u64(Int(occasion))), follows_tab = false
  for _ in 0..40 {
    keys = [other_keys, tab_keys, pressing_keys][rng.below(if follows_tab { 2 } else { 3 })]
    key = keys[rng.below(keys.size)]
    tab.press(key)
    follows_tab = tab_keys.has(key)
    expect is_asking(tab) and saved_text(tab) == saved
  }

  tab.press("escape")
  expect not is_asking(tab) and saved_text(tab) == saved
  expect tab.is_visible(occasion.not_done) and tab.is_visible(typing_notice)
}

test "Tab to an answer and then Enter or Space gives that answer" {
  set_time_limit(2m)
  (occasion, is_yes) = (Occasion.clashing_time, each(true, false))
  tab = open_tower()
  raise(tab, occasion)
  (step, press) = each(("tab", "enter"), ("shift+tab", "space"))
  tab.press(step)
  if tab.is_focused(occasion.yes) != is_yes { tab.press(step) }
  tab.press(press)
  expect not is_asking(tab) and tab.is_focused("Running time")
  expect tab.value("Running time") == if is_yes { "1:00" } else { "2:00" }
  expect tab.is_visible(occasion.not_done) != is_yes and not tab.is_visible(typing_notice)
}
