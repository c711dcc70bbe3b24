import test_tabs { BrowserTab, css, role }
import ../testing/plays { open_tower }
import ../testing/readings { figures }
import ../testing/steps { enter }

with test_tabs

fn open_roles() -> BrowserTab {
  tab = open_tower()
  tab.click("Roles")
  tab
}

fn players(tab: BrowserTab) -> List<Text> { tab.texts(css(".player")) }

test "the table has each role's stage time and actor, and follows a slower costume" {
  tab = open_roles()
  expect tab.texts(css(".stage-time")) == ["7:00", "15:00", "4:00", "2:00"]
  expect players(tab) == ["Ann (pinned)", "Bob", "Ann", "Uncovered"]
  enter(tab, "Costume change for Ghost", "2:01")
  expect players(tab) == ["Ann (pinned)", "Bob", "Uncovered", "Ann"]
}

test "an actor who's ruled out isn't proposed, but stays where they're pinned" {
  tab = open_roles()
  for name in ["Ghost", "King"] {
    tab.click("Never propose for {name}")
    tab.click(role(:menuitemcheckbox, "Ann"))
    tab.press("escape")
  }

  expect players(tab) == ["Ann (pinned)", "Bob", "Uncovered", "Ann"]
}

test "an essential role is cast ahead of a longer one, and can still be written out" {
  tab = open_roles()
  expect not tab.is_checked("Guard is essential")
  tab.click("Guard is essential")
  tab.reload()
  tab.click("Roles")
  expect tab.is_checked("Guard is essential")
  expect players(tab) == ["Ann (pinned)", "Bob", "Uncovered", "Ann"]
  tab.click("Write out Guard")
  expect players(tab) == ["Ann (pinned)", "Bob", "Ann", "Never on stage"]
}

test "every column fits beside the outline on a laptop" {
  tab = open_roles()
  tab.resize(1280, 800)
  (table, last) = (tab.bounding_box(css(".roles")), tab.bounding_box("Delete King"))
  expect last.x + last.width <= table.x + table.width
}

test "a blank or repeated name is refused" {
  tab = open_roles()
  enter(tab, "Name of Ghost", "king")
  expect tab.is_visible("The name king is taken.") and tab.value("Name of Ghost") == "Ghost"
  enter(tab, "Name of Ghost", each(" ", "\u{200b}"))
  expect tab.is_visible("A name can't be blank.")
  enter(tab, "New roles", "Maid, fool,")
  expect players(tab)[4..] == ["Never on stage"] and figures(tab)[0] == "3 of 4"
}

test "deleting a role asks first only if it's pinned" {
  tab = open_roles()
  tab.click("Delete Ghost")
  tab.click("Delete King")
  expect tab.is_visible("That also unpins King.")
  tab.click("Cancel")
  expect players(tab) == ["Ann (pinned)", "Bob", "Ann"]
}
