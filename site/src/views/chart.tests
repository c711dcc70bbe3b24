import test_tabs { BrowserTab, css }
import ../testing/plays { open_tower }

with test_tabs

// Returns the times in a tooltip such as "Ghost, 7:00 to 11:00".
fn times_in_tip(tab: BrowserTab, target: Str) -> Text {
  tip = tab.attribute(target, "data-tip") else panic("it has a tooltip")
  tip.cut_text(", ").1 else panic("it has times")
}

test "the keys reach the times of every stint that the mouse does" {
  tab = open_tower()
  tab.click("On stage")
  tab.focus(css(".lane:nth-child(2) .role-chip"))
  tab.press("shift+tab")
  expect tab.count(css(".lane")) == 4

  // The ruler comes ahead of the lanes.
  for position in 2..=5 {
    tab.press("tab")
    tab.press("enter")
    stints = ".lane:nth-child({position}) .stint"
    for number in 1..=tab.count(css(stints)) {
      times = times_in_tip(tab, css("{stints}:nth-child({number})"))
      expect tab.has_text(css(".times"), times)
    }

    tab.press("escape")
  }
}

test "and those of every section" {
  tab = open_tower()
  var shown = Map<Text, Text>()
  tab.focus("Acts, scenes and passages")
  for _ in 0..9 {
    tab.press("enter")
    shown[tab.texts(css(".inspector h3"))[0]] = tab.texts(css(".inspector"))[0]
    tab.press("down")
  }

  bands = [
    ("Act 1", "Act 1"), ("Dawn", "Scene 1.1"), ("Tower", "Scene 1.2"), ("Gate", "Scene 1.3"),
    ("Intermission", "Intermission"), ("Act 2", "Act 2"), ("Feast", "Scene 2.1"),
  ]
  expect tab.count(css(".band-name")) == bands.size
  for (name, heading) in bands {
    expect shown.get(heading) is some(details)
      and details.contains(times_in_tip(tab, "Select {name}"))
  }
}
