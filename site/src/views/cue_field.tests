import random
import test_tabs { css, role }
import ../testing/plays { open_tower, tower }
import ../testing/readings { chips, figures }
import ../testing/steps { enter, open_saved, row }

with test_tabs

test "a name that's part of another role's can be added, and is then the one that Enter picks" {
  tab = open_tower()
  tab.click(row("Stairs"))
  tab.type("Enter at the start", "Host")
  tab.click(role(:option, "New role: Host"))
  tab.press("escape")
  enter(tab, "Exit at the end", "host")
  expect tab.is_visible(role(:img, "Host, 5:00 to 7:00"))
}

test "Enter makes a new role of a name that's only inside another" {
  tab = open_tower()
  tab.click(row("Stairs"))
  enter(tab, "Enter at the start", "Host")
  expect tab.is_visible(role(:img, "Host, 5:00 to 11:00"))
  expect tab.is_visible(role(:img, "Ghost, 7:00 to 11:00"))
}

test "Enter takes a role by the start of its name" {
  tab = open_tower()
  tab.click(row("Stairs"))
  enter(tab, "Enter at the start", "gh")
  expect tab.is_visible(role(:img, "Ghost, 5:00 to 11:00")) and figures(tab)[0].ends_with("of 4")
}

test "Enter brings on nobody else for a role that's there already" {
  tab = open_saved(tower.replace(`"Ghost"`, `"Guardian"`))
  tab.click(row("Gate"))
  enter(tab, "Enter at the start", each("guard", "fo"))
  expect tab.texts(css(".cues-entrance .chip")) == ["Fool ×", "Guard ×"]
  expect tab.value("Enter at the start") == "" and tab.is_disabled("Undo")
}

test "a role that has the text elsewhere can still be picked, and so can a new one" {
  tab = open_tower()
  tab.click(row("Gate"))
  tab.type("Exit at the end", "G")
  expect tab.texts(css("[role=option]")) == ["Ghost", "Guard", "King", "New role: G"]
  tab.type("Exit at the end", "in")
  expect tab.texts(css("[role=option]")) == ["New role: in", "King"]
  tab.click(role(:option, "King"))
  enter(tab, "Exit at the end", "ard")
  expect tab.texts(css(".cues-exit .chip")) == ["King ×", "ard ×"]
}

test "Tab or a comma takes a name just as it's typed, though it's the start of a role's" {
  tab = open_tower()
  tab.click(row("Feast"))
  tab.type("Enter at the start", "gh")
  tab.press(each("tab", ","))
  expect chips(tab, "entrance") == "King, Fool, gh" and figures(tab)[0] == "3 of 5"
}

test "a comma after the whole of a role's name brings on that role, whatever the capitals" {
  tab = open_tower()
  tab.click(row("Feast"))
  tab.type("Enter at the start", "ghost,")
  expect chips(tab, "entrance") == "King, Fool, Ghost" and figures(tab)[0].ends_with("of 4")
}

test "Enter after a comma brings on nobody else, and sends nobody else off" {
  tab = open_tower()
  tab.click(row("Feast"))
  enter(tab, "Enter at the start", "Cy,")
  expect chips(tab, "entrance") == "King, Fool, Cy"
  tab.press("escape")
  enter(tab, "Exit at the end", "Fool,")
  expect chips(tab, "exit") == "Fool"
}

test "Down and then Enter takes the first name that's offered" {
  tab = open_tower()
  tab.click(row("Feast"))
  tab.press_in("Enter at the start", "down")
  tab.press("enter")
  expect chips(tab, "entrance") == "King, Fool, Ghost"
}

const field_keys = [
  "enter", "enter", "enter", ",", "g", "space", "backspace", "down", "up", "escape",
]

test "whatever came before, Enter in an empty field takes just a name that the arrows moved to" {
  set_time_limit(3m)
  (cue, field) = each(("entrance", "Enter at the start"), ("exit", "Exit at the end"))
  tab = open_tower()
  tab.click("Roles")
  enter(tab, "New roles", "A, B, C, D, E, F, H, I, J, K")
  tab.click(row("Feast"))
  tab.click(field)

  var rng = random.new(u64(cue.size)), has_moved = false
  for _ in 0..100 {
    key = field_keys[rng.below(field_keys.size)]
    if key == "backspace" and tab.value(field) == "" { continue }  // That would remove a name.

    (before, was_blank) = (tab.texts(css(".cues-{cue} .chip")), tab.value(field).is_blank())
    highlighted = tab.texts(css("[role=option][aria-selected=true]")).map(name => "{name} ×")
    tab.press(key)
    if key == "enter" and was_blank {
      expect tab.texts(css(".cues-{cue} .chip"))
        == before + if has_moved { highlighted } else { [] }
    }

    has_moved = key is "down" | "up"
  }
}
