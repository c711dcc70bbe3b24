import test_tabs { css }
import ../small_play { cast_list, enter, figures, open_small_play, pinned_roles }

with test_tabs

test "a running sheet has each entrance and change in order" {
  tab = open_small_play()
  tab.click("Company")
  expect tab.texts(css(".load"))
    == ["2 roles · 2 changes · 11:00 on stage", "1 role · 0 changes · 15:00 on stage"]
  expect tab.texts(css(".when, .what"))[..8] == [
    "0:00–5:00", "King in “Dawn”", "Tight change, 0:30 to spare",
    "7:00–11:00", "Ghost in “Haunting”", "Change, 11:00 to spare",
    "23:00–25:00", "King in “Feast”",
  ]
}

test "a third actor covers the last role, and takes the tight change away" {
  tab = open_small_play()
  tab.click("Company")
  enter(tab, "New actors", "Cy")
  enter(tab, "Name of Bob", "Robert")
  tab.click("Casting")
  expect cast_list(tab) == "Ann King Guard Robert Fool Cy Ghost"
  expect figures(tab)[..3] == ["4 of 4", "3", "0"]
}

test "removing a pinned actor asks first, and Undo brings back the pin" {
  tab = open_small_play()
  tab.click("Company")
  tab.click("Remove Ann")
  expect tab.is_visible("That also unpins King.")
  tab.click("Remove")
  tab.click("Casting")
  expect cast_list(tab) == "Bob Fool Nobody King Nobody Ghost Nobody Guard"
  tab.click("Undo")
  expect pinned_roles(tab) == ["King"]
}
