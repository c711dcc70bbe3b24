import test_tabs { BrowserTab, css, open_tab, role }
import ../rules/saving
import ../rules/scripts { actor_1, actor_2, nth_role, play_of, role_a, role_c }
import ../testing/plays { open_tower }
import ../testing/readings { cast_list, figures, saved_text }
import ../testing/steps { enter, open_saved, row, swap }

with test_tabs

test "a first visit shows the sample" {
  expect figures(open_tab("/")) == ["22 of 23", "9", "1", "7", "1:36:00"]
}

test "the board shows who plays what, and the tight change" {
  tab = open_tower()
  expect figures(tab) == ["3 of 4", "2", "1", "2", "25:00"]
  expect cast_list(tab) == "Ann King Ghost Bob Fool Nobody Guard"
  expect tab.texts(css(".tight-changes .badge")) == ["0:30 to spare"]
  expect tab.has_text(css(".tight-changes"), "Ann, from King to Ghost")
  expect tab.is_visible("2:00 off stage for a change that takes 1:30, before “Haunting”")
}

// Returns the times at which a mark's edges are drawn, to the nearest half minute.
fn drawn_at(tab: BrowserTab, target: Str) -> (F64, F64) {
  (ruler, mark) = (tab.bounding_box(css(".ruler")), tab.bounding_box(target))
  half_minute = ruler.width / 50.0
  (
    ((mark.x - ruler.x) / half_minute).round() / 2.0,
    ((mark.x + mark.width - ruler.x) / half_minute).round() / 2.0,
  )
}

test "stints, changes and the intermission are drawn at their times" {
  tab = open_tower()
  expect tab.count(css(".stint")) == 6
  expect drawn_at(tab, role(:img, "Ghost, 7:00 to 11:00")) == (7.0, 11.0)
  expect drawn_at(tab, role(:img, "King, 23:00 to 25:00")) == (23.0, 25.0)
  expect drawn_at(tab, css(".band-intermission")) == (13.0, 23.0)
  expect drawn_at(tab, css(".stint + .changing")) == (5.0, 6.5)

  (left, right) = drawn_at(tab, css(".tight-mark"))
  expect (left + right) / 2.0 == 6.0
  expect tab.texts(css(".axis span")) == ["0′", "5′", "10′", "15′", "20′", "25′"]
}

test "the director decides what counts as tight" {
  tab = open_tower()
  enter(tab, "Tight if the time to spare is under", "30s")
  expect tab.is_visible("There are none. Every change has at least 0:30 to spare.")
  expect tab.count(css(".tight-mark")) == 0
}

// The King and the Spy take turns, and then the Queen is on, with just time to change between each.
fn the_spy(rounds: Size) -> Text {
  var lines = List<Text>()
  for _ in 0..rounds {
    lines += ["scene 120 +a", "scene 120", "scene 120 +b", "scene 120"]
  }

  var play = play_of("abc", 2, lines + ["scene 600 +c"])
  for index, name in ["King", "Spy", "Queen"] {
    play.apply(:change_role(nth_role(index), :name(name)))
    play.apply(:change_role(nth_role(index), :change(120)))
  }

  for (actor, name, role) in [(actor_1, "Ann", role_a), (actor_2, "Bob", role_c)] {
    play.apply(:rename_actor(actor, name))
    play.apply(:set_pin(role, actor))
  }

  saving.write(play)
}

test "Recast prefers one tight change to several between the same two roles" {
  tab = open_saved(the_spy(each(2, 3)))
  tab.click("Recast")
  expect cast_list(tab) == "Ann King Bob Spy Queen"
  expect tab.texts(css(".tight-changes .badge")) == ["0:00 to spare"]
  expect tab.has_text(css(".tight-changes"), "Bob, from Spy to Queen")
}

test "an edit that changes the doubling leaves an actor the evening that they can still play" {
  set_time_limit(2m)
  tab = open_tab("/")
  swap(tab, "Ben", "Hugo")
  expect cast_list(tab).contains("Ben Lady Vane First Mate Postmistress Doctor Carys")
  before = proposal_in(tab)

  tab.click(row("The lamp room"))
  enter(tab, "Running time", "1:00")
  expect cast_list(tab).contains("Ben Lady Vane Postmistress Doctor Carys")
  expect figures(tab)[..3] == ["20 of 23", "9", "1"]
  expect proposal_in(tab).count((role, actor) => (before.get(role) else actor) != actor) <= 3
}

fn proposal_in(tab: BrowserTab) -> Map<Int, Int> {
  saving.read_and_cast(saved_text(tab) else "")?.proposal else panic("a play is saved")
}
