import test_tabs { css, open_tab, role, wait }
import ../rules/dream { dream }
import ../rules/saving
import ../testing/plays { drop_king_from_feast, open_tower }
import ../testing/readings { cast_list, figures, pinned_roles }
import ../testing/steps { click_each, cut, enter, open_saved, row }

with test_tabs

test "an uncovered role is listed, with what stops each actor" {
  tab = open_tower()
  wait(1s)
  expect tab.is_visible("Nobody is free for Guard")
  expect tab.has_text(css(".advice"), "No single move was found")
  tab.click(css("summary"))
  expect tab.texts(css(".why dd")) == [
    "From Ghost to Guard there's 0:00 off stage for a change that takes 1:00, before “Gate”.",
    "Fool and Guard are on stage together in “Gate”.",
  ]
}

test "an actor who's ruled out is said to be, there and in the role's menu" {
  tab = open_tower()
  cut(tab, "Haunting")
  click_each(tab, ["Roles", "Never propose for Guard", role(:menuitemcheckbox, "Ann")])
  tab.press("escape")
  click_each(tab, ["Casting", "Why can't anyone add Guard?"])
  expect figures(tab)[0] == "2 of 3"
  expect tab.texts(css(".why dt, .why dd"))
    == ["Ann", "You've ruled this out.", "Bob", "Fool and Guard are on stage together in “Gate”."]

  tab.click("Cast Guard")
  expect tab.texts(css(".consequence")) == ["ruled out", "clashes with Fool"]
}

test "a suggested move is drawn where it goes, and does what it says" {
  tab = open_tower()
  drop_king_from_feast(tab)
  wait(1s)
  expect tab.texts(css(".instruction")) == [
    "Move the intermission before “Gate”",
    "Move “Gate” before “Feast”",
    "Move “Gate” to the end of Act 2",
  ]
  expect tab.count(css(".outcome", text: "Covers every role.")) == 3

  // The sketch has 9.6 units to a minute, so this runs from 18:00 to 11:00.
  expect tab.attribute(css(".rescue:first-child .arc"), "d")
    == "M172.8 17 C172.8 0 105.6 0 105.6 12"
  tab.click("Move the intermission before “Gate”")
  expect cast_list(tab) == "Ann King Ghost Guard Bob Fool"
  expect tab.is_visible("Every role has an actor.")
    and not tab.is_visible("Nobody is free for Guard")
}

test "a move that helps only partly says so, and so does a stage that's too full" {
  tab = open_tower()
  drop_king_from_feast(tab)
  tab.click(row("Dawn"))
  enter(tab, "Enter at the start", "Maid")
  tab.press("escape")
  wait(1s)
  expect tab.is_visible("Nobody is free for Guard and Maid")
  expect tab.texts(css(".outcome"))[0] == "Leaves only Maid."
  tab.click("Move the intermission before “Gate”")
  wait(1s)
  expect tab.has_text(css(".advice"), "The fullest stage has 3 roles, for 2 actors.")
}

test "the fullest stage is named, and a click shows its section, even on a phone" {
  set_time_limit(2m)
  tab = open_saved(saving.write(dream(9).play))
  tab.resize(each(1280, 390), 800)
  wait(1s)
  expect tab.texts(css(".advice")) == [
    "The fullest stage has 12 roles, for 9 actors. It's in Passage 3 of Scene 5.1. "
      + "That needs a write-out, a cut or more actors.",
  ]
  tab.click("Passage 3 of Scene 5.1")
  expect tab.texts(css(".inspector h3")) == ["Passage 3"] and tab.value("Running time") == "14:00"
}

// This is the example in README.md.
test "moving the sample's intermission covers all twenty-three parts" {
  tab = open_tab("/")
  wait(1s)
  expect figures(tab)[0] == "22 of 23" and tab.is_visible("Nobody is free for Butler")
  tab.click("Why can't anyone add Butler?")
  reasons = tab.texts(css(".why dd"))
  expect reasons.count(it => it.contains("on stage together")) == 2
  expect reasons.count(it => it.contains("0:00 off stage for a change that takes 3:45")) == 7
  expect cast_list(tab).contains("Dev Captain Clerk Reporter Ghost Elena")

  tab.click("Move the intermission before “Tea at Vane Hall”")
  expect figures(tab)[0] == "23 of 23" and pinned_roles(tab) == ["Loveday", "Inspector"]
  expect tab.is_visible("Recast Butler to Imogen and Ghost to Gwen.")
  tab.press("ctrl+z")
  expect figures(tab)[0] == "22 of 23"
  tab.press("ctrl+shift+z")
  expect figures(tab)[0] == "23 of 23"
}

test "a suggestion is withdrawn as soon as the play changes" {
  tab = open_tab("/")
  wait(1s)
  tab.click(row("Intermission"))
  expect tab.count(css(".rescue")) == 3
  always(
    () => not (tab.is_visible("Restore")
      and tab.count(css(".instruction"), showing: "intermission") > 0),
    () => {
      tab.click("Cut")
      wait(1s)
    },
  )
}
