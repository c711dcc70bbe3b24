import test_tabs { css, open_tab }
import ../testing/plays { open_tower }
import ../testing/readings { cast_list, pinned_roles }
import ../testing/steps { enter, pin }

with test_tabs

const as_opened = "Ann King Ghost Bob Fool Nobody Guard"

test "the menu says what each pin would disturb" {
  tab = open_tower()
  tab.click("Cast Guard")
  expect tab.texts(css(".consequence")) == ["clashes with Ghost", "clashes with Fool"]
}

test "it says who plays the role now, and who is free for it" {
  tab = open_tower()
  tab.click("Company")
  enter(tab, "New actors", "Cy")
  tab.click("Casting")
  expect cast_list(tab).ends_with("Cy Ghost")
  tab.click("Cast King (pinned)")
  expect tab.texts(css(".consequence")) == ["plays it now", "clashes with Fool", "free"]
}

test "the keys can find out when an uncovered role is on" {
  tab = open_tower()
  tab.press_in("Cast Fool", "tab")
  tab.press("enter")
  expect tab.texts(css(".times")) == ["On stage 11:00 to 13:00"]
}

test "a pin takes the actor from a proposed role, and lasts through a recast and a reload" {
  tab = open_tower()
  pin(tab, "Guard", "Ann")
  expect tab.is_visible("Recast Ghost to nobody and Guard to Ann.")
  expect tab.is_focused("Cast Guard (pinned)")
  tab.click("Recast")
  expect tab.is_visible("Starting from scratch gives the same casting.")
  tab.reload()
  expect cast_list(tab) == "Ann King Guard Bob Fool Nobody Ghost"
  expect pinned_roles(tab) == ["King", "Guard"]

  tab.click("Cast Guard (pinned)")
  tab.click("Unpin")
  expect cast_list(tab) == as_opened
}

test "a pin that clashes with another changes nothing if the director says no" {
  tab = open_tower()
  pin(tab, "Fool", "Ann")
  expect tab.is_visible("Ann would be pinned to both, and they would be on stage together.")
  tab.press("escape")
  expect cast_list(tab) == as_opened and pinned_roles(tab) == ["King"] and tab.is_disabled("Undo")
}

test "giving up the older pin is one step, which can be undone and redone" {
  tab = open_tower()
  pin(tab, "Ghost", "Ann")
  pin(tab, "Guard", "Ann")
  tab.click("Unpin Ghost and go on")
  expect pinned_roles(tab) == ["King", "Guard"]
  tab.press("ctrl+z")
  expect cast_list(tab) == as_opened and pinned_roles(tab) == ["King", "Ghost"]
  tab.click("Redo")
  expect pinned_roles(tab) == ["King", "Guard"]
}

test "an answer that's given late keeps what another tab has pinned meanwhile" {
  tab = open_tower()
  other = open_tab("/")
  pin(tab, "Fool", "Ann")
  pin(other, "Guard", "Bob")
  tab.click("Unpin King and go on")
  expect pinned_roles(tab) == ["King", "Guard"]

  pin(tab, "Fool", "Ann")
  tab.click("Unpin King and go on")
  expect pinned_roles(tab) == ["Fool", "Guard"] and pinned_roles(other) == ["Fool", "Guard"]
  expect other.is_disabled("Undo")
}
