import ./scripts { outline_of, roles }

fn evening() -> RunningOrder {
  RunningOrder.of(outline_of([
    "act",
    "  scene 10 +a",
    "    passage 20 +bc",
    "  scene 500 +bcde cut",
    "  scene 40 +a",
    "intermission 900",
    "scene 5 +a",
  ]))
}

test "a cut takes no time, and brings what follows it forward" {
  expect evening().length() == 975
  expect evening().span_of(1) == Span { start: 0, end: 70 }
  expect evening().span_of(4) is none
  expect evening().span_of(5) == Span { start: 30, end: 70 }
  expect evening().most_on_stage() == 3
}

test "a stint runs on across a cut, and breaks for an intermission" {
  stints = evening().stints_of(roles("a")[0])
  expect stints.map(stint => (stint.start, stint.end)) == [(0, 70), (970, 975)]
  expect evening().stints_of(roles("d")[0]).is_empty()
}

test "the fullest stage is the first of those that are played" {
  lines: List<Text> = ["scene 9 +abc cut", "scene 9 +a", "scene 9 +bc", "scene 9 +ab"]
  expect RunningOrder.of(outline_of(lines)).fullest_slot() == 1
}
