import ./drawn_plays { nested_lines }
import ./model
import ./scripts { letters_of, outline_of, roles }

fn who_is_on(lines: [Text]) -> List<Text> {
  played = stage(outline_of(lines)).beats.filter(beat => not beat.is_cut)
  played.map(beat => letters_of(beat.on_stage))
}

fn stray_exits(lines: [Text]) -> List<(SectionId, Text, Bool)> {
  stage(outline_of(lines)).stray_exits
    .map(it => (it.section, letters_of([it.role]), it.has_entrance))
}

test "a character stays on through later passages until they exit" {
  lines: List<Text> = [
    "scene +a", "  passage 9 +b", "  passage 9 +c -b", "  passage 9 -a", "  passage 9 +b",
  ]
  expect who_is_on(lines) == ["ab", "abc", "ac", "bc"]
}

test "the end of a scene clears those who entered in it, but not those who are on for the act" {
  lines: List<Text> = [
    "act +a", "  scene +b", "    passage 9 +c", "  scene 9 +d", "act", "  scene 9 +e",
  ]
  expect who_is_on(lines) == ["abc", "ad", "e"]
}

test "someone who is on for the act can exit deep inside it" {
  lines: List<Text> = [
    "act +a", "  scene", "    passage 9 -a", "    passage 9", "  scene 9 +a", "  scene 9",
  ]
  expect who_is_on(lines) == ["a", "", "a", ""]
}

test "once they have, coming back lasts only for that scene" {
  lines: List<Text> = ["act +a", "  scene", "    passage 9 -a", "    passage 9 +a", "  scene 9"]
  expect who_is_on(lines) == ["a", "a", ""]
}

test "an entrance by someone who's on for the act doesn't shorten their stay" {
  expect who_is_on(["act +a", "  scene 9 +a", "  scene 9"]) == ["a", "a"]
}

test "a passage between scenes brings someone on for the rest of its act" {
  expect who_is_on(["act", "  passage 9 +a", "  scene 9 +b", "scene 9"]) == ["a", "ab", ""]
}

test "a scene's own time plays before its passages" {
  expect who_is_on(["scene 9 +a -a", "  passage 9 +b"]) == ["a", "ab"]
}

test "nobody is on stage in an intermission" {
  expect who_is_on(["act +a", "  scene 9", "  intermission 9", "  scene 9"]) == ["a", "", "a"]
}

test "an entrance that a file gives an intermission doesn't stand in for a real one" {
  expect who_is_on(["act -a", "  scene 9", "  intermission 9 +a"]) == ["a", ""]
}

test "an entrance or an exit still counts when its passage is cut" {
  lines: List<Text> = ["scene", "  passage 9 +a", "  passage 9 +bc -ac cut", "  passage 9"]
  expect who_is_on(lines) == ["a", "b"]
}

test "cutting an act cuts all that's in it" {
  expect who_is_on(["act cut", "  scene", "    passage 9 +a", "scene 9 +b"]) == ["b"]
}

test "someone who exits without entering is counted as on, and reported" {
  lines: List<Text> = ["scene -b", "  passage 9", "  passage 9 +b -a", "  passage 9"]
  expect who_is_on(lines) == ["", "ab", "b"]
  expect stray_exits(lines) == [(3, "a", false)]
}

test "they're on for all of that section, even if they have an exit inside it too" {
  expect who_is_on(["scene -a", "  passage 9 -a", "  passage 9 +b"]) == ["a", "ab"]
}

test "someone who would have left sooner stays from their last entrance, and is reported" {
  lines: List<Text> = [
    "act -a", "  scene 9 +a", "  scene 9", "  scene 9 +a", "  scene 9", "  scene 9",
  ]
  expect who_is_on(lines) == ["a", "", "a", "a", "a"]
  expect stray_exits(lines) == [(1, "a", true)]
}

test "an exit by someone who came on earlier isn't reported" {
  expect stray_exits(["scene +a", "  passage 9 -a"]) == []
  expect stray_exits(["act -a", "  scene 9 +a", "  intermission"]) == []
}

test "nor is one that adds nothing to an exit inside its section" {
  expect stray_exits(["scene 9 +a", "scene -a", "  passage 9 -a"]) == [(3, "a", true)]
}

test "an exit that's the next cue keeps someone on across acts, even if both cues are cut" {
  lines: List<Text> = [
    "act", "  scene 9 +a cut", "  scene 9 +b", "intermission 9", "act", "  scene 9",
    "  scene 9 -a cut", "  scene 9",
  ]
  expect who_is_on(lines) == ["ab", "", "a", ""] and stray_exits(lines) == [(7, "a", true)]
}

test "an exit that follows another has no entrance, unless there's one in its section" {
  lines: List<Text> = ["scene 9 +a", "scene 9 -a", "scene 9", "scene 9 -a"]
  expect who_is_on(lines) == ["a", "a", "", "a"]
  expect stray_exits(lines) == [(2, "a", true), (4, "a", false)]
  expect stray_exits(["scene -a", "  passage 9 +a -a", "  passage 9"]) == [(1, "a", true)]
}

test "the exits that are reported are those that the model finds" (seed: u64) {
  outline = outline_of(nested_lines(seed))
  for role in roles("abcde") {
    reported = stage(outline).stray_exits.filter(exit => exit.role == role)
    expect reported.map(it => (it.section, it.has_entrance)) == model.stray_exits(outline, role)
  }
}

test "whoever exits from a section is on stage as it ends" (seed: u64) {
  outline = outline_of(nested_lines(seed))
  intermissions = outline.sections.filter(it => it.kind == :intermission).map(it => it.id)
  played = stage(outline).beats.filter(beat => not intermissions.has(beat.section))
  for section in outline.sections {
    last = played.last_where(beat => beat.path.has(section.id)) else continue
    expect section.exits.all(role => last.on_stage.has(role))
  }
}

test "a section that's all cut opens as it would have" {
  lines: List<Text> = ["scene cut", "  passage 9 +a", "  passage 9 +b"]
  expect stage(outline_of(lines)).opening_of(1, []) == roles("a")
}

test "a section opens with the first that the audience sees of it" (seed: u64) {
  outline = outline_of(nested_lines(seed))
  stretches = model.stretches_of(outline)
  for section in outline.sections {
    first = stretches.find_where(it => it.nest.has(section) and not it.is_cut()) else continue
    expect stage(outline).opening_of(section.id, [])
      == roles("abcde").filter(role => model.presence(outline, role)[first])
  }
}

test "a nested script is staged as the model says" (seed: u64) {
  outline = outline_of(nested_lines(seed))
  beats = stage(outline).beats
  expect beats.map(it => (it.section, it.path, it.length, it.is_cut))
    == model.stretches_of(outline)
      .map(it => (it.section.id, it.nest.map(above => above.id), it.section.length, it.is_cut()))
  for role in roles("abcde") {
    expect beats.map(beat => beat.on_stage.has(role)) == model.presence(outline, role)
  }
}
