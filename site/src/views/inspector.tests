import test_tabs { css, open_tab, role, wait }
import ../testing/plays { drop_king_from_feast, open_tower, tower }
import ../testing/readings { cast_list, chips, figures, outline_rows }
import ../testing/steps { click_each, cut, enter, open_file, open_saved, pin, row }

with test_tabs

test "a change stops being tight at the margin, and stops being possible a second short" {
  tab = open_tower()
  tab.click(row("Stairs"))
  enter(tab, "Running time", "2.5")
  expect tab.value("Running time") == "2:30" and figures(tab) == ["3 of 4", "2", "0", "2", "25:30"]
  enter(tab, "Running time", "90s")
  expect tab.texts(css(".tight-changes .badge")) == ["0:00 to spare"]
  enter(tab, "Running time", "1:29")
  expect cast_list(tab) == "Ann King Guard Bob Fool Nobody Ghost"
}

test "a time that's refused, or that the director thinks better of, doesn't stay in its field" {
  tab = open_tower()
  pin(tab, "Ghost", "Ann")
  tab.click(row("Stairs"))
  enter(tab, "Running time", "soon")
  expect tab.is_visible("Write a time such as 4:30, 4 or 45s, of up to ten hours.")
  expect tab.value("Running time") == "2:00"
  enter(tab, "Running time", "1")
  tab.click("Leave things as they are")
  expect tab.value("Running time") == "2:00"
}

test "what's left half typed goes to the section that it was typed for" {
  tab = open_tower()
  tab.click(row("Stairs"))
  tab.type("Title", "Ladder")
  tab.click(row("Dawn"))
  expect outline_rows(tab).starts_with("Act 1 13:00 Dawn 5:00 Tower 6:00 Ladder 2:00")
  tab.type("Enter at the start", "Queen")
  tab.click(row("Ladder"))
  expect tab.is_visible(role(:img, "Queen, 0:00 to 5:00"))
}

test "a running time that's being typed is kept when a tablet is turned" {
  tab = open_tower()
  tab.click(row("Stairs"))
  tab.type("Running time", "3:00")
  tab.resize(800, 1280)
  wait(1s)
  expect figures(tab)[4] == "26:00"
}

test "someone who enters stays for the rest of the scene, until they're given an exit" {
  tab = open_tower()
  tab.click(row("Stairs"))
  enter(tab, "Enter at the start", "Page")
  expect tab.texts(css(".on-stage")) == ["It opens with Fool and Page on stage."]
  expect tab.is_visible(role(:img, "Page, 5:00 to 11:00"))
  tab.press("escape")
  tab.type("Exit at the end", "pa")
  tab.click(role(:option, "Page"))
  expect tab.is_visible(role(:img, "Page, 5:00 to 7:00"))
}

test "an act opens with those in the first scene that's left" {
  tab = open_tower()
  cut(tab, "Dawn")
  tab.click(row("Act 1"))
  expect tab.has_text(css(".on-stage"), "It opens with Fool on stage.")
}

test "an exit with no entrance is pointed out" {
  tab = open_tower()
  tab.click(row("Dawn"))
  enter(tab, "Exit at the end", "ghost")
  expect tab.is_visible(
    "Ghost exits without entering, so is counted as on stage for all of this scene."
  )
  expect tab.is_visible(role(:img, "Ghost, 0:00 to 5:00"))
}

test "the details say how long an entrance lasts" {
  tab = open_tower()
  tab.click(row("Gate"))
  expect tab.texts(css(".on-stage")) == [
    "It opens with Fool and Guard on stage. An entrance here lasts until the role exits, even in a "
      + "later scene. If they enter again first, or have no exit to come, it lasts no longer than this scene.",
  ]
}

test "an exit that keeps someone on after their scene is pointed out" {
  tab = open_tower()
  tab.click(row(each("Act 1", "Gate")))
  enter(tab, "Exit at the end", "ghost")
  expect tab.is_visible(
    "Ghost would have left before this exit, so is counted as staying on for it."
  )
  expect tab.is_visible(role(:img, "Ghost, 7:00 to 13:00"))
}

test "the intermission can be stepped into an act" {
  tab = open_tower()
  tab.click(row("Intermission"))
  tab.click("Move earlier")
  tab.click("Move earlier")
  expect outline_rows(tab).contains("Haunting 4:00 Intermission 10:00 Gate 2:00 Act 2")

  // The Guard now leaves just as the King enters, so Ann is free only once he's out of the feast.
  expect cast_list(tab) == "Ann King Ghost Bob Fool Nobody Guard"
  drop_king_from_feast(tab)
  expect cast_list(tab) == "Ann King Ghost Guard Bob Fool"
}

test "a scene is deleted with its passages, and Undo brings them back" {
  tab = open_tower()
  tab.click(row("Tower"))
  tab.click("Delete this scene")
  expect outline_rows(tab)
    == "Act 1 7:00 Dawn 5:00 Gate 2:00 Intermission 10:00 Act 2 2:00 Feast 2:00"
  tab.click("Undo")
  expect outline_rows(tab).contains("Tower 6:00 Stairs 2:00 Haunting 4:00")
}

type Removal = delete | delete_in_other_tab | undo | open_older_copy

// Looking up a name panics if the role has gone, so no view may still be drawn with its id.
test "a role can go while its name is in a cue, in the outline and in the stage notes" {
  set_time_limit(2m)
  untitled = tower.replace(`"Stairs"`, `""`)
  (tab, other) = (open_saved(untitled), open_tab("/"))
  tab.click(row("Passage 1"))
  enter(tab, "Enter at the start", "Page")
  expect tab.texts(css(".entry-cues, .on-stage"))
    == ["Enter Page", "It opens with Fool and Page on stage."]

  tab.press("escape")
  match each(Removal.all) {
    :delete => click_each(tab, ["Roles", "Delete Page"])
    :delete_in_other_tab => click_each(other, ["Roles", "Delete Page"])
    :undo => tab.click("Undo")
    :open_older_copy => {
      open_file(other, untitled)
      other.click("Replace it")
    }
  }

  expect tab.texts(css(".entry-cues, .on-stage")) == ["It opens with Fool on stage."]
  expect chips(tab, "entrance") == "" and tab.value("Enter at the start") == ""
}
