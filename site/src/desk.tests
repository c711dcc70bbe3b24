import test_tabs { BrowserTab, css, open_tab, wait }
import ./small_play { cut, open_small_play, pin }

with test_tabs

// Every question that the page asks, with the button that says yes.
table Question | yes: Str {
  clashing_pin | "Unpin King and go on"
  clashing_cut | "Unpin Ghost and go on"
  remove_actor | "Remove"
  remove_role  | "Remove"
  replace_play | "Replace it"
}

fn raise(tab: BrowserTab, question: Question) {
  match question {
    :clashing_pin => pin(tab, "Fool", "Ann")
    :clashing_cut => {
      pin(tab, "Ghost", "Ann")
      cut(tab, "Stairs")
    }
    :remove_actor => click_each(tab, ["Company", "Remove Ann"])
    :remove_role => click_each(tab, ["Roles", "Delete King"])
    :replace_play => click_each(tab, ["File", "Start a new play"])
  }
}

fn click_each(tab: BrowserTab, targets: [Str]) {
  for target in targets { tab.click(target) }
}

test "a yes that comes after another tab has changed the play leaves that tab's work alone" {
  set_time_limit(2m)
  question = each(Question.all)
  (tab, other) = (open_small_play(), open_tab("/"))
  raise(tab, question)

  // The sample has the same ids as the small play, for other things.
  steps: List<Text> = each(
    ["Cast King (pinned)", css(".choice", text: "Pin to Bob")],
    ["File", "Open the sample", "Replace it"],
  )
  for step in steps { other.click(step) }
  saved = other.stored(:unsent, "play")

  tab.click(question.yes)
  wait(1s)
  expect other.stored(:unsent, "play") == saved
  expect tab.is_visible("Nothing was done, since the play has been changed in another tab.")
}
