import test_tabs { css, open_tab }
import ../testing/plays { open_tower }
import ../testing/readings { cast_list, figures, pinned_roles, printed }
import ../testing/steps { cut, enter, row }

with test_tabs

test "a running sheet has each entrance and change in order" {
  tab = open_tower()
  tab.click("Company")
  expect tab.texts(css(".load"))
    == ["2 roles · 2 changes · 11:00 on stage", "1 role · 0 changes · 15:00 on stage"]
  expect tab.texts(css(".when, .what"))[..8] == [
    "0:00–5:00", "King in “Dawn”", "Tight change, 0:30 to spare",
    "7:00–11:00", "Ghost in “Haunting”", "Change, 11:00 to spare",
    "23:00–25:00", "King in “Feast”",
  ]
}

test "a third actor covers the last role, and takes the tight change away" {
  tab = open_tower()
  tab.click("Company")
  enter(tab, "New actors", "Cy")
  enter(tab, "Name of Bob", "Robert")
  tab.click("Casting")
  expect cast_list(tab) == "Ann King Guard Robert Fool Cy Ghost"
  expect figures(tab)[..3] == ["4 of 4", "3", "0"]
}

test "a list of names that ends in an invisible character doesn't cost the director the play" {
  tab = open_tower()
  tab.click("Company")
  tab.paste("New actors", "Cy, \u{200b}")
  tab.press("enter")
  tab.reload()
  expect tab.value("Title of the play") == "The Tower" and figures(tab)[1] == "3"
}

test "removing a pinned actor asks first, and Undo brings back the pin" {
  tab = open_tower()
  tab.click("Company")
  tab.click("Remove Ann")
  expect tab.is_visible("That also unpins King.")
  tab.click("Remove")
  tab.click("Casting")
  expect cast_list(tab) == "Bob Fool Nobody King Nobody Ghost Nobody Guard"
  tab.click("Undo")
  expect pinned_roles(tab) == ["King"]
}

test "removing an actor leaves a pin that another tab has since given to someone else" {
  tab = open_tower()
  other = open_tab("/")
  tab.click("Company")
  tab.click("Remove Ann")
  other.click("Cast King (pinned)")
  other.click(css(".choice", text: "Pin to Bob"))
  tab.click("Remove")
  expect pinned_roles(other) == ["King"]
}

test "the printout has the uncovered role and every running sheet, whichever view is open" {
  tab = open_tower()
  expect not tab.is_visible("Uncovered: Guard")
  for view in ["Casting", "Company"] {
    tab.click(view)
    expect printed(tab) == [
      "The Tower", "Uncovered: Guard",
      "Ann", "2 roles · 2 changes · 11:00 on stage",
      "0:00–5:00", "King in “Dawn”", "Tight change, 0:30 to spare",
      "7:00–11:00", "Ghost in “Haunting”", "Change, 11:00 to spare",
      "23:00–25:00", "King in “Feast”",
      "Bob", "1 role · 0 changes · 15:00 on stage",
      "0:00–13:00", "Fool in “Dawn”",
      "23:00–25:00", "Fool in “Feast”",
    ]
  }
}

test "the printout names every uncovered role, and has no such line if there are none" {
  tab = open_tower()
  cut(tab, "Haunting")
  expect printed(tab)[..2] == ["The Tower", "Ann"]

  tab.click(row("Dawn"))
  enter(tab, "Enter at the start", "Maid, Page, Cook, Groom, Herald")
  tab.press("escape")
  expect printed(tab)[..3] == ["The Tower", "Uncovered: Maid, Page, Cook, Groom and Herald", "Ann"]
}

test "a notice that's still on the screen isn't printed" {
  tab = open_tower()
  cut(tab, "Haunting")
  expect tab.is_visible("Recast Guard to Ann.")
  tab.set_printing(true)
  expect not tab.is_visible("Recast Guard to Ann.")
}
