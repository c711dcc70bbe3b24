import test_tabs { wait }
import ../testing/plays { open_tower }
import ../testing/readings { saved_text }

with test_tabs

// A field of each kind, with what to click to reach it, and the trace that it leaves in the save.
table Field     | way_in: Str   | label: Str                 | typed: Str | saved: Str {
  play_title    | "Casting"     | "Title of the play"        | "The Keep" | `"title":"The Keep"`
  section_title | "Select Dawn" | "Title"                    | "Sunrise"  | `"title":"Sunrise"`
  cue           | "Select Dawn" | "Exit at the end"          | "Queen"    | `"name":"Queen"`
  time          | "Roles"       | "Costume change for Ghost" | "77s"      | `"change":77`
  actor_name    | "Company"     | "Name of Bob"              | "Robert"   | `"name":"Robert"`
}

type Interruption = narrow_window | reload

test "what's been typed is saved, even if its field goes before it's been left" {
  set_time_limit(2m)
  field = each(Field.all)
  tab = open_tower()
  tab.click(field.way_in)
  tab.type(field.label, field.typed)
  match each(Interruption.all) {
    :narrow_window => tab.resize(800, 1280)
    :reload => tab.reload()
  }

  wait(1s)
  tab.press("tab")  // This leaves the field, if it's still there.
  expect saved_text(tab) is some(text) and text.contains(field.saved)
}
