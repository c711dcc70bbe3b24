// The page as a whole.
import test_tabs { css, open_tab, wait }
import ./testing/plays { open_tower }
import ./testing/readings { figures }
import ./testing/steps { click_each, enter, replace_by, row }

with test_tabs

test "a play is built from nothing" {
  tab = open_tab("/")
  replace_by(tab, "Start a new play")
  expect figures(tab) == ["0 of 0", "0", "0", "0", "0:00"] and tab.is_disabled("Add passage")
  expect tab.is_visible("The stage is bare")

  for names in ["Nurse, Romeo", "Romeo", "Friar"] {
    tab.click("Add scene")
    expect tab.is_focused("Title")
    enter(tab, "Enter at the start", names)
  }

  tab.click("Company")
  enter(tab, "New actors", "Joan, Kwame")
  expect figures(tab) == ["3 of 3", "2", "0", "2", "15:00"]
}

test "each view of a new play says what it's waiting for" {
  tab = open_tab("/")
  replace_by(tab, "Start a new play")
  tab.click("Doubling")
  expect tab.is_visible(
    "Once two roles have entrances, this shows whether they can share an actor."
  )
  tab.click("On stage")
  expect tab.texts(css(".panel .empty"))[0].starts_with("Nobody enters yet.")
  tab.click("Company")
  expect tab.texts(css(".panel .empty"))[0].starts_with("There are no actors yet.")
  expect tab.is_disabled("Print")

  click_each(tab, ["Casting", "Add scene"])
  enter(tab, "Enter at the start", "Nurse")
  wait(1s)
  expect tab.is_visible("Nobody is free for Nurse") and figures(tab)[0] == "0 of 1"
  expect tab.is_visible("Add your actors under Company.")
}

test "on a phone the outline is a tab, and no view is wider than the screen" {
  tab = open_tab("/")
  tab.resize(390, 800)
  for view in ["Casting", "Doubling", "On stage", "Roles", "Company", "Outline"] {
    tab.click(view)
    expect not tab.overflows_horizontally(css(".workspace"))
  }

  tab.click(row("Tea at Vane Hall"))
  tab.click("Cut")
  expect figures(tab)[0] == "22 of 22"
}

test "nothing that's done at random breaks the page" {
  set_time_limit(3m)
  open_tower().run_random_steps(80)
}
