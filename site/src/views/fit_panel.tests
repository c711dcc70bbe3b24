import test_tabs { BrowserTab, css, open_tab, wait }
import ../rules/dream { dream }
import ../rules/saving
import ../rules/scripts { actor_1, actor_2, play_of, role_a, role_c }
import ../testing/plays { open_tower, sleeper, tower }
import ../testing/readings { cast_list, figures, write_outs }
import ../testing/steps { click_each, cut, enter, open_saved, pin }

with test_tabs

const button = "Fit to the company"

// Presses the button, and returns each line followed by its time, and then the total.
fn fit(tab: BrowserTab) -> List<Text> {
  tab.click(button)
  wait(1s)
  tab.texts(css(".plan li span, .plan .total"))
}

fn total(time: Str) -> Text { "{time} of stage time is lost in all." }

fn names_as_uncovered(tab: BrowserTab, names: Str) -> Bool {
  tab.texts(css(".fit-status"))
    == ["No plan was found. It couldn't cover {names}, and essential roles aren't written out."]
}

fn mark_essential(tab: BrowserTab, names: [Str]) {
  tab.click("Roles")
  for name in names { tab.click("{name} is essential") }
  tab.click("Casting")
}

test "the plan is to lose the Guard, or once he's essential, the Ghost" {
  tab = open_tower()
  expect fit(tab) == ["Guard, out of the whole play", "2:00", total("2:00")]
  expect tab.is_visible("Apply") and tab.is_disabled("Undo") and write_outs(tab) == []

  mark_essential(tab, ["Guard"])
  expect not tab.is_visible("Apply") and cast_list(tab) == "Ann King Guard Bob Fool Nobody Ghost"
  expect fit(tab) == ["Ghost, out of the whole play", "4:00", total("4:00")]
}

test "with both of them essential the Fool gives way, and one Undo takes that back" {
  tab = open_tower()
  mark_essential(tab, ["Guard", "Ghost"])
  expect cast_list(tab).ends_with("Nobody Fool")
  expect fit(tab)
    == ["Fool, out of “Haunting”", "4:00", "Fool, out of “Gate”", "2:00", total("6:00")]

  tab.click("Apply")
  expect cast_list(tab) == "Ann King Ghost Bob Fool Guard" and not tab.is_visible(button)
  expect write_outs(tab) == ["Fool, out of “Haunting”", "Fool, out of “Gate”"]
  tab.click("Undo")
  expect write_outs(tab) == [] and cast_list(tab).ends_with("Nobody Fool")
  expect tab.is_visible(button) and not tab.is_visible("Apply")
}

test "it respects never propose, and names the Guard if the Fool can't give way" {
  tab = open_saved(tower.replace(`"Guard",`, `"Guard", "ruled_out": [22],`))
  mark_essential(tab, ["Guard", "Ghost"])
  expect fit(tab) == ["Fool, out of “Tower”", "6:00", "Fool, out of “Gate”", "2:00", total("8:00")]
  tab.click("Apply")
  expect cast_list(tab) == "Ann King Guard Bob Fool Ghost"

  tab.click("Undo")
  mark_essential(tab, ["Fool"])
  expect fit(tab) == [] and names_as_uncovered(tab, "Guard")
}

test "the Sleeper makes room for an essential Thief, unless she's pinned" {
  tab = open_saved(sleeper)
  mark_essential(tab, ["Thief"])
  expect cast_list(tab) == "Ann Thief Nobody Sleeper"
  expect fit(tab) == [
    "Sleeper, out of “Lobby”", "2:00", "Sleeper, out of “Theft”", "5:00",
    "Sleeper, out of “Hall”", "2:00", total("9:00"),
  ]

  pin(tab, "Sleeper", "Ann")
  expect cast_list(tab) == "Ann Sleeper Nobody Thief"
  expect fit(tab) == [] and names_as_uncovered(tab, "Thief")
}

test "the Dream is fitted to nine actors" {
  set_time_limit(3m)
  tab = open_saved(saving.write(dream(9).play))
  expect fit(tab).last() == total("1:05:00")
  tab.click("Apply")
  tab.reload()
  expect tab.is_visible("Every role has an actor.") and figures(tab)[4] == "2:22:00"
}

test "a saved casting that could be bettered gets a plan with no lines" {
  var play = play_of("abc", 2, ["scene 9 +ab", "scene 200", "scene 9 +bc"])
  play.proposal[role_a] = actor_1
  play.proposal[role_c] = actor_2
  tab = open_saved(saving.write(play))
  expect fit(tab) == [total("0:00")]
  expect tab.is_visible("Another casting covers every role, with nobody written out.")
  tab.click("Apply")
  expect figures(tab)[0] == "3 of 3"
}

test "a plan outlasts a look at another view, but not a change, even one that's undone" {
  tab = open_tower()
  _ = fit(tab)
  click_each(tab, ["Doubling", "Casting"])
  expect tab.is_visible("Apply")
  enter(tab, "Title of the play", "The Keep")
  tab.click("Undo")
  expect not tab.is_visible("Apply")

  _ = fit(tab)
  tab.click("Dismiss")
  expect not tab.is_visible("Apply")
}

test "a change in another tab withdraws a plan, even one that's still being worked out" {
  set_time_limit(2m)
  (tab, other) = (open_tower(), open_tab("/"))
  tab.click(button)
  if each(false, true) { wait(1s) }
  cut(other, "Dawn")
  wait(1s)
  expect tab.is_visible(button) and not tab.is_visible("Apply")
  expect not tab.has_text(css(".fit-status"), "Looking for a plan")
}

test "there's no button while there are no actors" {
  tab = open_saved(sleeper.replace(`{"id": 21, "name": "Ann"}`, ""))
  expect tab.is_visible("Nobody is free for Sleeper and Thief") and not tab.is_visible(button)
}
