import random
import test_tabs { BrowserTab, css, open_tab, wait }
import ./question { typing_notice }
import ./testing/plays { open_tower }
import ./testing/readings { is_asking, saved_text }
import ./testing/steps { choose, click_each, cut, enter, pin, row }

with test_tabs

// Every question that the page asks, with the button that says yes, and the notice after a no.
table Occasion  | yes: Str                | not_done: Str {
  clashing_pin  | "Unpin King and go on"  | "Fool wasn't pinned to Ann."
  clashing_cut  | "Unpin Ghost and go on" | "“Stairs” wasn't cut."
  clashing_time | "Unpin Ghost and go on" | "The time of “Stairs” wasn't changed to 1:00."
  remove_actor  | "Remove"                | "Ann wasn't removed."
  remove_role   | "Remove"                | "King wasn't removed."
  replace_play  | "Replace it"            | "“The Tower” wasn't replaced."
}

fn raise(tab: BrowserTab, occasion: Occasion) {
  match occasion {
    :clashing_pin => pin(tab, "Fool", "Ann")
    :clashing_cut => {
      pin(tab, "Ghost", "Ann")
      cut(tab, "Stairs")
    }
    :clashing_time => {
      pin(tab, "Ghost", "Ann")
      tab.click(row("Stairs"))
      enter(tab, "Running time", "1")
    }
    :remove_actor => click_each(tab, ["Company", "Remove Ann"])
    :remove_role => click_each(tab, ["Roles", "Delete King"])
    :replace_play => choose(tab, "Start a new play")
  }
}

test "a yes that comes after another tab has changed the play leaves that tab's work alone" {
  set_time_limit(2m)
  occasion = each(Occasion.all)
  (tab, other) = (open_tower(), open_tab("/"))
  raise(tab, occasion)

  // The sample has the same ids as The Tower, for other things.
  steps: List<Text> = each(
    ["Cast King (pinned)", css(".choice", text: "Pin to Bob")],
    ["File", "Open the sample", "Replace it"],
  )
  click_each(other, steps)
  saved = saved_text(other)

  tab.click(occasion.yes)
  wait(1s)
  expect saved_text(other) == saved
  expect tab.is_visible("Nothing was done, since the play has been changed in another tab.")
}

const tab_keys: List<Text> = ["tab", "shift+tab"]
const pressing_keys: List<Text> = ["enter", "space"]
const other_keys: List<Text> = ["y", "N", ",", "backspace", "right", "down", "ctrl+z"]

test "no typing answers a question, and after a no the page says what wasn't done or taken" {
  set_time_limit(3m)
  occasion = each(Occasion.all)
  tab = open_tower()
  raise(tab, occasion)
  saved = saved_text(tab)

  var rng = random.new(u64(Int(occasion))), follows_tab = false
  for _ in 0..40 {
    keys = [other_keys, tab_keys, pressing_keys][rng.below(if follows_tab { 2 } else { 3 })]
    key = keys[rng.below(keys.size)]
    tab.press(key)
    follows_tab = tab_keys.has(key)
    expect is_asking(tab) and saved_text(tab) == saved
  }

  tab.press("escape")
  expect not is_asking(tab) and saved_text(tab) == saved
  expect tab.is_visible(occasion.not_done) and tab.is_visible(typing_notice)
}

test "Tab to an answer and then Enter or Space gives that answer" {
  set_time_limit(2m)
  (occasion, is_yes) = (Occasion.clashing_time, each(true, false))
  tab = open_tower()
  raise(tab, occasion)
  (step, press) = each(("tab", "enter"), ("shift+tab", "space"))
  tab.press(step)
  if tab.is_focused(occasion.yes) != is_yes { tab.press(step) }
  tab.press(press)
  expect not is_asking(tab) and tab.is_focused("Running time")
  expect tab.value("Running time") == if is_yes { "1:00" } else { "2:00" }
  expect tab.is_visible(occasion.not_done) != is_yes and not tab.is_visible(typing_notice)
}
