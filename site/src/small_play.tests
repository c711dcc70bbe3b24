// A play for the page tests, which is small enough to work out by hand.
//
//   Act 1   Dawn          0:00 to  5:00   Fool, King
//           Tower                         Fool
//             Stairs      5:00 to  7:00
//             Haunting    7:00 to 11:00   and Ghost
//           Gate         11:00 to 13:00   Fool, Guard
//   Intermission         13:00 to 23:00
//   Act 2   Feast        23:00 to 25:00   Fool, King
//
// Ann is pinned to the King, so Bob is the Fool. She has 2:00 for the Ghost's costume, which takes
// 1:30. The others take 1:00, so nobody can play the Guard, who enters as the Ghost leaves.
import test_tabs { BrowserTab, css, open_tab, role }

pub const small_play = [
  `{"title": "The Tower", "outline": {"sections": [`,
  `{"id": 1, "kind": "act", "title": ""},`,
  `{"id": 2, "kind": "scene", "title": "Dawn", "parent": 1, "length": 300, "enters": [11, 12]},`,
  `{"id": 3, "kind": "scene", "title": "Tower", "parent": 1, "enters": [12]},`,
  `{"id": 4, "kind": "passage", "title": "Stairs", "parent": 3, "length": 120},`,
  `{"id": 5, "kind": "passage", "title": "Haunting", "parent": 3, "length": 240, "enters": [13]},`,
  `{"id": 6, "kind": "scene", "title": "Gate", "parent": 1, "length": 120, "enters": [12, 14]},`,
  `{"id": 7, "kind": "intermission", "title": "", "length": 600},`,
  `{"id": 8, "kind": "act", "title": ""},`,
  `{"id": 9, "kind": "scene", "title": "Feast", "parent": 8, "length": 120, "enters": [11, 12]}]},`,
  `"roles": [{"id": 11, "name": "King", "change": 60}, {"id": 12, "name": "Fool", "change": 60},`,
  `{"id": 13, "name": "Ghost", "change": 90}, {"id": 14, "name": "Guard", "change": 60}],`,
  `"actors": [{"id": 21, "name": "Ann"}, {"id": 22, "name": "Bob"}],`,
  `"pins": [[11, 21]], "margin": 60, "next_id": 30}`,
].join("")

pub fn open_small_play() -> BrowserTab { open_saved(small_play) }

pub fn open_saved(play: Str) -> BrowserTab {
  tab = open_tab("/")
  tab.store(:unsent, "play", play)
  tab.reload()
  tab
}

// Returns the roles covered, the actors, the tight changes, the most on stage and the length.
pub fn figures(tab: BrowserTab) -> List<Text> { tab.texts(css(".summary dd")) }

// Returns each actor's name followed by their roles.
pub fn cast_list(tab: BrowserTab) -> Text {
  tab.texts(css(".lane .actor, .lane .role-chip")).join(" ")
}

pub fn pin(tab: BrowserTab, role: Str, actor: Str) {
  tab.click("Cast {role}")
  tab.click(css(".choice", text: "Pin to {actor}"))
}

pub fn pinned_roles(tab: BrowserTab) -> List<Text> { tab.texts(css(".role-chip.pinned")) }

pub fn row(name: Str) -> Text { css(".entry-name", text: name) }

// Returns each row of the outline, with its running time.
pub fn outline_rows(tab: BrowserTab) -> Text {
  tab.texts(css(".entry-name, .entry-time")).join(" ")
}

pub fn cut(tab: BrowserTab, name: Str) {
  tab.click(row(name))
  tab.click("Cut {name}")
}

pub fn enter(tab: BrowserTab, field: Str, text: Str) {
  tab.type(field, text)
  tab.press("enter")
}

pub fn write_out(tab: BrowserTab, name: Str, section: Str) {
  tab.click(row(section))
  tab.click("Write a role out")
  tab.click(role(:menuitem, name))
}

// Returns the write-outs that Casting lists.
pub fn write_outs(tab: BrowserTab) -> List<Text> { tab.texts(css(".write-outs .write-out")) }

pub fn is_on_just(tab: BrowserTab, name: Str, times: [Str]) -> Bool {
  tab.count(css(".stint[aria-label^=\"{name}\"]")) == times.size
    and times.all(span => tab.is_visible(role(:img, "{name}, {span}")))
}

// With the King out of the feast, the Guard has only the Ghost to keep clear of.
pub fn drop_king_from_feast(tab: BrowserTab) {
  tab.click(row("Feast"))
  tab.click(css(".cues-entrance .chip:first-child .chip-remove"))
}

// Types a key at a time, wherever the focus is.
pub fn type_on(tab: BrowserTab, text: Str) {
  for letter in text.chars {
    tab.press(if letter == ' ' { "space" } else { "{letter}" })
  }
}

pub fn chips(tab: BrowserTab, cue: Str) -> Text {
  tab.texts(css(".cues-{cue} .chip")).map(chip => chip.replace(" ×", "")).join(", ")
}

pub fn choose(tab: BrowserTab, command: Str) {
  tab.click("File")
  tab.click(command)
}

pub fn open_file(tab: BrowserTab, contents: [u8]) {
  tab.add_file("play.json", "application/json", contents)
  tab.click("File")
  tab.type(css("input[type=file]"), "play.json")
}
