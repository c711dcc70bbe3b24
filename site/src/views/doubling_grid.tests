import test_tabs { BrowserTab, css, open_tab, wait }
import ../testing/plays { open_tower }
import ../testing/readings { cast_list, is_asking, pinned_roles }
import ../testing/steps { click_each, cut, pin }

with test_tabs

fn open_grid() -> BrowserTab {
  tab = open_tower()
  tab.click("Doubling")
  wait(1s)
  tab
}

test "each square has its pair's verdict" {
  tab = open_grid()
  marks = [
    ("King and Fool", ".verdict-together"),
    ("King and Ghost", ".verdict-tight.doubled"),
    ("King and Guard", ".verdict-easy:not(.doubled)"),
    ("Ghost and Guard", ".verdict-too_quick.rescuable"),
    ("Guard and Ghost", ".verdict-too_quick.rescuable"),
  ]
  for (pair, classes) in marks {
    expect tab.count(css("{classes}[aria-label^='{pair}']")) == 1
  }

  expect tab.count(css("button.square")) == 12 and tab.count(css("button.rescuable")) == 2
}

test "a pairing is rescued by a move, and then pinned" {
  tab = open_grid()
  expect tab.texts(css(".pair h3")) == ["Too little time"]
  expect tab.texts(css(".instruction, .outcome")) == [
    "Move “Tower” to the end of Act 1", "Every present doubling still works.",
    "Move the intermission before “Gate”", "Every present doubling still works.",
    "Move “Tower” before “Dawn”", "Splits up King/Ghost.",
  ]

  tab.click("Move the intermission before “Gate”")
  expect tab.texts(css(".pair h3")) == ["Can double"]
  expect tab.has_text(css(".reason"), "From Ghost to Guard there's 10:00 off stage")
  tab.click("Pin both to Ann")
  tab.click("Unpin King and go on")
  expect tab.is_visible("Both are pinned to Ann.") and pinned_roles(tab) == ["Guard", "Ghost"]
}

test "a pair is chosen by its square or by name, and gives way when one of its roles is cut" {
  tab = open_grid()
  tab.click("King and Fool: On stage together")
  expect tab.texts(css(".reason")) == ["King and Fool are on stage together in “Dawn”."]
  tab.type("First role", "Ghost")
  expect tab.texts(css(".reason")) == ["Ghost and Fool are on stage together in “Haunting”."]
  cut(tab, "Haunting")
  expect cast_list(tab) == "King Ann Fool Bob" and tab.count(css("button.square")) == 6
}

test "pinning both moves a pin without asking, in one step that can be undone and redone" {
  tab = open_tower()
  pin(tab, "Guard", "Bob")
  click_each(tab, ["Doubling", "King and Guard: Can double", "Pin both to Ann"])
  expect not is_asking(tab)
  tab.click("Casting")
  expect cast_list(tab) == "Ann King Guard Bob Fool Nobody Ghost"
  expect pinned_roles(tab) == ["King", "Guard"]

  tab.press("ctrl+z")
  expect cast_list(tab) == "Ann King Ghost Bob Guard Nobody Fool"
  expect pinned_roles(tab) == ["King", "Guard"]
  tab.press("ctrl+shift+z")
  expect cast_list(tab) == "Ann King Guard Bob Fool Nobody Ghost"
  expect pinned_roles(tab) == ["King", "Guard"]
}

test "the sample opens on the Butler's near miss, with three of its eight moves" {
  tab = open_tab("/")
  tab.click("Doubling")
  wait(1s)
  expect tab.texts(css(".row-name.chosen, .column-name.chosen")) == ["Loveday", "Butler"]
  expect tab.texts(css(".pair h3")) == ["Too little time"]
  at_first = tab.texts(css(".instruction"))
  expect at_first.size == 3 and at_first[0] == "Move the intermission before “Tea at Vane Hall”"

  tab.click("Show all 8 moves")
  moves = tab.texts(css(".instruction"))
  expect moves.size == 8 and moves[..3] == at_first and not tab.is_visible("Show all 8 moves")
}
