import random
import test_tabs { css, open_tab, role, wait }
import ../testing/plays { drop_king_from_feast, open_tower, tower }
import ../testing/readings { cast_list, chips, figures, outline_rows }
import ../testing/steps { click_each, cut, enter, open_file, open_saved, pin, row }

with test_tabs

test "a change stops being tight at the margin, and stops being possible a second short" {
  tab = open_tower()
  tab.click(row("Stairs"))
  enter(tab, "Running time", "2.5")
  expect tab.value("Running time") == "2:30" and figures(tab) == ["3 of 4", "2", "0", "2", "25:30"]
  enter(tab, "Running time", "90s")
  expect tab.texts(css(".tight-changes .badge")) == ["0:00 to spare"]
  enter(tab, "Running time", "1:29")
  expect cast_list(tab) == "Ann King Guard Bob Fool Nobody Ghost"
}

test "a time that's refused, or that the director thinks better of, doesn't stay in its field" {
  tab = open_tower()
  pin(tab, "Ghost", "Ann")
  tab.click(row("Stairs"))
  enter(tab, "Running time", "soon")
  expect tab.is_visible("Write a time such as 4:30, 4 or 45s, of up to ten hours.")
  expect tab.value("Running time") == "2:00"
  enter(tab, "Running time", "1")
  tab.click("Leave things as they are")
  expect tab.value("Running time") == "2:00"
}

test "what's left half typed goes to the section that it was typed for" {
  tab = open_tower()
  tab.click(row("Stairs"))
  tab.type("Title", "Ladder")
  tab.click(row("Dawn"))
  expect outline_rows(tab).starts_with("Act 1 13:00 Dawn 5:00 Tower 6:00 Ladder 2:00")
  tab.type("Enter at the start", "Queen")
  tab.click(row("Ladder"))
  expect tab.is_visible(role(:img, "Queen, 0:00 to 5:00"))
}

test "a running time that's being typed is kept when a tablet is turned" {
  tab = open_tower()
  tab.click(row("Stairs"))
  tab.type("Running time", "3:00")
  tab.resize(800, 1280)
  wait(1s)
  expect figures(tab)[4] == "26:00"
}

test "someone who enters stays for the rest of the scene, until they're given an exit" {
  tab = open_tower()
  tab.click(row("Stairs"))
  enter(tab, "Enter at the start", "Page")
  expect tab.texts(css(".on-stage")) == ["It opens with Fool and Page on stage."]
  expect tab.is_visible(role(:img, "Page, 5:00 to 11:00"))
  tab.press("escape")
  tab.type("Exit at the end", "pa")
  tab.click(role(:option, "Page"))
  expect tab.is_visible(role(:img, "Page, 5:00 to 7:00"))
}

test "an act opens with those in the first scene that's left" {
  tab = open_tower()
  cut(tab, "Dawn")
  tab.click(row("Act 1"))
  expect tab.has_text(css(".on-stage"), "It opens with Fool on stage.")
}

test "a name that's part of another role's can be added, and is then the one that Enter picks" {
  tab = open_tower()
  tab.click(row("Stairs"))
  tab.type("Enter at the start", "Host")
  tab.click(role(:option, "New role: Host"))
  tab.press("escape")
  enter(tab, "Exit at the end", "host")
  expect tab.is_visible(role(:img, "Host, 5:00 to 7:00"))
}

test "Enter makes a new role of a name that's only inside another" {
  tab = open_tower()
  tab.click(row("Stairs"))
  enter(tab, "Enter at the start", "Host")
  expect tab.is_visible(role(:img, "Host, 5:00 to 11:00"))
  expect tab.is_visible(role(:img, "Ghost, 7:00 to 11:00"))
}

test "Enter takes a role by the start of its name" {
  tab = open_tower()
  tab.click(row("Stairs"))
  enter(tab, "Enter at the start", "gh")
  expect tab.is_visible(role(:img, "Ghost, 5:00 to 11:00")) and figures(tab)[0].ends_with("of 4")
}

test "Enter brings on nobody else for a role that's there already" {
  tab = open_saved(tower.replace(`"Ghost"`, `"Guardian"`))
  tab.click(row("Gate"))
  enter(tab, "Enter at the start", each("guard", "fo"))
  expect tab.texts(css(".cues-entrance .chip")) == ["Fool ×", "Guard ×"]
  expect tab.value("Enter at the start") == "" and tab.is_disabled("Undo")
}

test "a role that has the text elsewhere can still be picked, and so can a new one" {
  tab = open_tower()
  tab.click(row("Gate"))
  tab.type("Exit at the end", "G")
  expect tab.texts(css("[role=option]")) == ["Ghost", "Guard", "King", "New role: G"]
  tab.type("Exit at the end", "in")
  expect tab.texts(css("[role=option]")) == ["New role: in", "King"]
  tab.click(role(:option, "King"))
  enter(tab, "Exit at the end", "ard")
  expect tab.texts(css(".cues-exit .chip")) == ["King ×", "ard ×"]
}

test "an exit with no entrance is pointed out" {
  tab = open_tower()
  tab.click(row("Dawn"))
  enter(tab, "Exit at the end", "ghost")
  expect tab.is_visible(
    "Ghost exits without entering, so is counted as on stage for all of this scene."
  )
  expect tab.is_visible(role(:img, "Ghost, 0:00 to 5:00"))
}

test "the details say how long an entrance lasts" {
  tab = open_tower()
  tab.click(row("Gate"))
  expect tab.texts(css(".on-stage")) == [
    "It opens with Fool and Guard on stage. An entrance here lasts until the role exits, even in a "
      + "later scene. If they enter again first, or have no exit to come, it lasts no longer than this scene.",
  ]
}

test "an exit that keeps someone on after their scene is pointed out" {
  tab = open_tower()
  tab.click(row(each("Act 1", "Gate")))
  enter(tab, "Exit at the end", "ghost")
  expect tab.is_visible(
    "Ghost would have left before this exit, so is counted as staying on for it."
  )
  expect tab.is_visible(role(:img, "Ghost, 7:00 to 13:00"))
}

test "the intermission can be stepped into an act" {
  tab = open_tower()
  tab.click(row("Intermission"))
  tab.click("Move earlier")
  tab.click("Move earlier")
  expect outline_rows(tab).contains("Haunting 4:00 Intermission 10:00 Gate 2:00 Act 2")

  // The Guard now leaves just as the King enters, so Ann is free only once he's out of the feast.
  expect cast_list(tab) == "Ann King Ghost Bob Fool Nobody Guard"
  drop_king_from_feast(tab)
  expect cast_list(tab) == "Ann King Ghost Guard Bob Fool"
}

test "a scene is deleted with its passages, and Undo brings them back" {
  tab = open_tower()
  tab.click(row("Tower"))
  tab.click("Delete this scene")
  expect outline_rows(tab)
    == "Act 1 7:00 Dawn 5:00 Gate 2:00 Intermission 10:00 Act 2 2:00 Feast 2:00"
  tab.click("Undo")
  expect outline_rows(tab).contains("Tower 6:00 Stairs 2:00 Haunting 4:00")
}

test "Enter after a comma brings on nobody else, and sends nobody else off" {
  tab = open_tower()
  tab.click(row("Feast"))
  enter(tab, "Enter at the start", "Cy,")
  expect chips(tab, "entrance") == "King, Fool, Cy"
  tab.press("escape")
  enter(tab, "Exit at the end", "Fool,")
  expect chips(tab, "exit") == "Fool"
}

test "Down and then Enter takes the first name that's offered" {
  tab = open_tower()
  tab.click(row("Feast"))
  tab.press_in("Enter at the start", "down")
  tab.press("enter")
  expect chips(tab, "entrance") == "King, Fool, Ghost"
}

const field_keys = [
  "enter", "enter", "enter", ",", "g", "space", "backspace", "down", "up", "escape",
]

test "whatever came before, Enter in an empty field takes just a name that the arrows moved to" {
  set_time_limit(3m)
  (cue, field) = each(("entrance", "Enter at the start"), ("exit", "Exit at the end"))
  tab = open_tower()
  tab.click("Roles")
  enter(tab, "New roles", "A, B, C, D, E, F, H, I, J, K")
  tab.click(row("Feast"))
  tab.click(field)

  var rng = random.new(u64(cue.size)), has_moved = false
  for _ in 0..100 {
    key = field_keys[rng.below(field_keys.size)]
    if key == "backspace" and tab.value(field) == "" { continue }  // That would remove a name.

    (before, was_blank) = (tab.texts(css(".cues-{cue} .chip")), tab.value(field).is_blank())
    highlighted = tab.texts(css("[role=option][aria-selected=true]")).map(name => "{name} ×")
    tab.press(key)
    if key == "enter" and was_blank {
      expect tab.texts(css(".cues-{cue} .chip"))
        == before + if has_moved { highlighted } else { [] }
    }

    has_moved = key is "down" | "up"
  }
}

test "Tab or a comma takes a name just as it's typed, though it's the start of a role's" {
  tab = open_tower()
  tab.click(row("Feast"))
  tab.type("Enter at the start", "gh")
  tab.press(each("tab", ","))
  expect chips(tab, "entrance") == "King, Fool, gh" and figures(tab)[0] == "3 of 5"
}

test "a comma after the whole of a role's name brings on that role, whatever the capitals" {
  tab = open_tower()
  tab.click(row("Feast"))
  tab.type("Enter at the start", "ghost,")
  expect chips(tab, "entrance") == "King, Fool, Ghost" and figures(tab)[0].ends_with("of 4")
}

type Removal = delete | delete_in_other_tab | undo | open_older_copy

// Looking up a name panics if the role has gone, so no view may still be drawn with its id.
test "a role can go while its name is in a cue, in the outline and in the stage notes" {
  set_time_limit(2m)
  untitled = tower.replace(`"Stairs"`, `""`)
  (tab, other) = (open_saved(untitled), open_tab("/"))
  tab.click(row("Passage 1"))
  enter(tab, "Enter at the start", "Page")
  expect tab.texts(css(".entry-cues, .on-stage"))
    == ["Enter Page", "It opens with Fool and Page on stage."]

  tab.press("escape")
  match each(Removal.all) {
    :delete => click_each(tab, ["Roles", "Delete Page"])
    :delete_in_other_tab => click_each(other, ["Roles", "Delete Page"])
    :undo => tab.click("Undo")
    :open_older_copy => {
      open_file(other, untitled)
      other.click("Replace it")
    }
  }

  expect tab.texts(css(".entry-cues, .on-stage")) == ["It opens with Fool on stage."]
  expect chips(tab, "entrance") == "" and tab.value("Enter at the start") == ""
}
