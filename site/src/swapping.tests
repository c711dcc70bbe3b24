// Swapping two actors' roles on Company, and what follows from that in the other views.
import test_tabs { BrowserTab, css, open_tab, wait }
import ./rules/dream { dream }
import ./rules/saving
import ./testing/plays { inn, sleeper }
import ./testing/readings { cast_list, figures, pinned_roles, printed, write_outs }
import ./testing/steps { enter, open_saved, open_swap_menu, pin, row, swap }

with test_tabs

const as_saved = "Ann Host Cook Bob Guest Cy Porter Maid"
const as_swapped = "Ann Guest Bob Host Cook Cy Porter Maid"

test "Ann and Bob take each other's roles, and every view follows" {
  set_time_limit(2m)
  tab = open_saved(inn)
  expect cast_list(tab) == as_saved
  expect open_swap_menu(tab, "Ann") == ["Bob (Guest)", "Cy (Porter, Maid)"]
  tab.click("Bob (Guest)")
  expect tab.is_visible("Ann and Bob have swapped roles.")
  expect tab.is_focused("Ann: Swap roles with")
  expect tab.texts(css(".call strong")) == ["Guest", "Host", "Cook", "Porter", "Maid"]
  expect printed(tab)[..6] == [
    "The Inn",
    "Ann",
    "1 role · 0 changes · 10:30 on stage",
    "0:00–10:30",
    "Guest in “Arrival”",
    "Bob",
  ]
  expect not printed(tab).any(line => line.contains("Swap"))

  tab.click("Roles")
  expect tab.texts(css(".player")) == ["Bob", "Ann", "Cy", "Bob", "Cy"]
  tab.click("Casting")
  expect cast_list(tab) == as_swapped and figures(tab)[..3] == ["5 of 5", "3", "1"]
  expect tab.has_text(css(".tight-changes li"), "Bob, from Host to Cook")
  expect tab.texts(css(".tight-changes .badge")) == ["0:30 to spare"]
}

test "a swap is one step, which outlasts a reload and an edit, but not Recast" {
  set_time_limit(2m)
  tab = open_saved(inn)
  swap(tab, "Ann", "Bob")
  tab.click("Undo")
  expect cast_list(tab) == as_saved and tab.is_disabled("Undo")
  tab.click("Redo")
  expect cast_list(tab) == as_swapped
  tab.reload()
  expect cast_list(tab) == as_swapped

  tab.click(row("Yard"))
  enter(tab, "Running time", "3:00")
  expect cast_list(tab) == as_swapped and figures(tab)[2] == "0" and figures(tab)[4] == "12:00"

  tab.click("Recast")
  afresh = cast_list(tab)
  swap(tab, "Ann", "Cy")
  expect cast_list(tab) != afresh
  tab.click("Recast")
  expect cast_list(tab) == afresh
}

test "two swaps pass the roles round, and two more bring them back" {
  tab = open_saved(inn)
  swap(tab, "Ann", "Bob")
  swap(tab, "Bob", "Cy")
  expect cast_list(tab) == "Ann Guest Bob Porter Maid Cy Host Cook"
  swap(tab, "Cy", "Bob")
  swap(tab, "Bob", "Ann")
  expect cast_list(tab) == as_saved
}

test "an actor with no roles can swap, but two such have nothing to undo" {
  tab = open_saved(sleeper)
  tab.click("Company")
  expect not tab.screen().contains("Swap roles with")
  enter(tab, "New actors", "Bob, Cy, Di")
  expect open_swap_menu(tab, "Cy") == ["Ann (Sleeper)", "Bob (Thief)", "Di (no role)"]
  tab.click("Ann (Sleeper)")
  tab.click("Casting")
  expect cast_list(tab) == "Ann Bob Thief Cy Sleeper Di"

  swap(tab, "Ann", "Di")
  expect tab.is_visible("Neither Ann nor Di has a role to swap.")
  expect cast_list(tab) == "Ann Bob Thief Cy Sleeper Di"
  tab.click("Undo")
  expect cast_list(tab) == "Ann Sleeper Bob Thief Cy Di"
}

// Swaps the actors of Bottom and Hermia. The cast list must then differ just in where their names
// are.
fn expect_leads_to_swap(tab: BrowserTab) {
  before = lanes(tab)
  bottom = before.find_where(it => it.contains("Bottom")) else panic("he's on the list")
  hermia = before.find_where(it => it.contains("Hermia")) else panic("she's on the list")
  swap(tab, "Actor {bottom + 1}", "Actor {hermia + 1}")

  var wanted = copy before
  wanted.swap(bottom, hermia)
  expect lanes(tab) == wanted and wanted != before
}

// Returns the roles of each of the Dream's actors in turn, and then those that are uncovered.
fn lanes(tab: BrowserTab) -> List<Text> {
  var found = List<Text>()
  for word in cast_list(tab).replace("Actor ", "Actor").words() {
    if word.starts_with("Actor") or word == "Nobody" {
      found.push("")
    } else {
      found[found.size - 1].add("{word} ")
    }
  }

  found
}

fn open_dream_with_plan() -> BrowserTab {
  tab = open_saved(saving.write(dream(9).play))
  tab.click("Fit to the company")
  wait(1s)
  expect tab.is_visible("Apply")
  tab
}

test "a swap in the Dream withdraws a plan, and leaves the same seven roles uncovered" {
  set_time_limit(3m)
  tab = open_dream_with_plan()
  expect_leads_to_swap(tab)
  expect not tab.is_visible("Apply") and figures(tab)[0] == "15 of 22"
}

test "a swap after the Dream's plan keeps its write-outs, and as many tight changes" {
  set_time_limit(3m)
  tab = open_dream_with_plan()
  tab.click("Apply")
  (written_out, before) = (write_outs(tab), figures(tab))
  expect_leads_to_swap(tab)
  expect figures(tab) == before and before[0] == "22 of 22"
  expect write_outs(tab) == written_out and written_out != []
}

test "a pin stops a swap, and the page says which" {
  tab = open_saved(inn)
  pin(tab, "Cook", "Ann")
  swap(tab, "Bob", "Ann")
  expect tab.is_visible("Bob and Ann can't swap. Cook is pinned to Ann. Unpin it on Casting first.")
  expect cast_list(tab) == as_saved and pinned_roles(tab) == ["Cook"]
}

test "so does never propose" {
  tab = open_saved(inn.replace(`"Cook",`, `"Cook", "ruled_out": [22],`))
  swap(tab, "Ann", "Bob")
  expect tab.is_visible(
    "Ann and Bob can't swap. Bob is never to be proposed for Cook. Change that on Roles first."
  )
  expect cast_list(tab) == as_saved and tab.is_disabled("Undo")
}

test "so does a role that could then be covered, which Recast covers" {
  tab = open_saved(
    sleeper
      .replace(`"Thief",`, `"Thief", "ruled_out": [22],`)
      .replace(`"Ann"}`, `"Ann"}, {"id": 22, "name": "Bob"}`)
  )
  swap(tab, "Ann", "Bob")
  expect tab.is_visible(
    "Ann and Bob can't swap. Thief could then be covered, and a swap doesn't change what's covered. Try Recast."
  )
  expect cast_list(tab) == "Ann Sleeper Bob Nobody Thief" and tab.is_disabled("Undo")
  tab.click("Recast")
  expect cast_list(tab) == "Ann Thief Bob Sleeper"
}

test "a menu that's open while another tab swaps offers and swaps the roles as they now are" {
  (tab, other) = (open_saved(inn), open_tab("/"))
  _ = open_swap_menu(tab, "Ann")
  swap(other, "Bob", "Cy")
  tab.click("Bob (Porter, Maid)")
  expect cast_list(other) == "Ann Porter Maid Bob Host Cook Cy Guest"
}
