// The plays of the page tests, which are small enough to work out by hand. Each is the text that a
// browser would have saved.
import test_tabs { BrowserTab, css }
import ./steps { open_saved, row }

// The Tower has a little of everything, and most tests use it.
//
//   Act 1   Dawn          0:00 to  5:00   Fool, King
//           Tower                         Fool
//             Stairs      5:00 to  7:00
//             Haunting    7:00 to 11:00   and Ghost
//           Gate         11:00 to 13:00   Fool, Guard
//   Intermission         13:00 to 23:00
//   Act 2   Feast        23:00 to 25:00   Fool, King
//
// Ann is pinned to the King, so Bob is the Fool. She has 2:00 for the Ghost's costume, which takes
// 1:30. The others take 1:00, so nobody can play the Guard, who enters as the Ghost leaves.
pub const tower = [
  `{"title": "The Tower", "outline": {"sections": [`,
  `{"id": 1, "kind": "act", "title": ""},`,
  `{"id": 2, "kind": "scene", "title": "Dawn", "parent": 1, "length": 300, "enters": [11, 12]},`,
  `{"id": 3, "kind": "scene", "title": "Tower", "parent": 1, "enters": [12]},`,
  `{"id": 4, "kind": "passage", "title": "Stairs", "parent": 3, "length": 120},`,
  `{"id": 5, "kind": "passage", "title": "Haunting", "parent": 3, "length": 240, "enters": [13]},`,
  `{"id": 6, "kind": "scene", "title": "Gate", "parent": 1, "length": 120, "enters": [12, 14]},`,
  `{"id": 7, "kind": "intermission", "title": "", "length": 600},`,
  `{"id": 8, "kind": "act", "title": ""},`,
  `{"id": 9, "kind": "scene", "title": "Feast", "parent": 8, "length": 120, "enters": [11, 12]}]},`,
  `"roles": [{"id": 11, "name": "King", "change": 60}, {"id": 12, "name": "Fool", "change": 60},`,
  `{"id": 13, "name": "Ghost", "change": 90}, {"id": 14, "name": "Guard", "change": 60}],`,
  `"actors": [{"id": 21, "name": "Ann"}, {"id": 22, "name": "Bob"}],`,
  `"pins": [[11, 21]], "margin": 60, "next_id": 30}`,
].join("")

pub fn open_tower() -> BrowserTab { open_saved(tower) }

// With the King out of The Tower's feast, the Guard has only the Ghost to keep clear of.
pub fn drop_king_from_feast(tab: BrowserTab) {
  tab.click(row("Feast"))
  tab.click(css(".cues-entrance .chip:first-child .chip-remove"))
}

// In The Sleeper, someone stays on through other people's scenes.
//
//   Act 1   Bed       0:00 to  5:00   the Sleeper enters
//           Lobby     5:00 to  7:00
//           Theft     7:00 to 12:00   the Thief enters
//           Hall     12:00 to 14:00
//           Waking   14:00 to 19:00   the Sleeper exits
//
// Ann is the only actor, and each costume takes 1:00.
pub const sleeper = [
  `{"title": "The Sleeper", "outline": {"sections": [`,
  `{"id": 1, "kind": "act", "title": ""},`,
  `{"id": 2, "kind": "scene", "title": "Bed", "parent": 1, "length": 300, "enters": [11]},`,
  `{"id": 3, "kind": "scene", "title": "Lobby", "parent": 1, "length": 120},`,
  `{"id": 4, "kind": "scene", "title": "Theft", "parent": 1, "length": 300, "enters": [12]},`,
  `{"id": 5, "kind": "scene", "title": "Hall", "parent": 1, "length": 120},`,
  `{"id": 6, "kind": "scene", "title": "Waking", "parent": 1, "length": 300, "exits": [11]}]},`,
  `"roles": [{"id": 11, "name": "Sleeper", "change": 60},`,
  `{"id": 12, "name": "Thief", "change": 60}],`,
  `"actors": [{"id": 21, "name": "Ann"}], "pins": [], "next_id": 30}`,
].join("")

// The Inn is fully cast, so that its three actors have roles to swap.
//
//   Act 1   Arrival   0:00 to  5:00   Host, Guest, Porter
//           Yard      5:00 to  6:30   Guest
//           Supper    6:30 to 10:30   Guest, Cook, Maid
//
// The Maid's costume takes 0:30, and the others 1:00.
pub const inn = [
  `{"title": "The Inn", "outline": {"sections": [`,
  `{"id": 1, "kind": "act", "title": ""},`,
  `{"id": 2, "kind": "scene", "title": "Arrival", "parent": 1, "length": 300,`,
  `"enters": [11, 12, 13]},`,
  `{"id": 3, "kind": "scene", "title": "Yard", "parent": 1, "length": 90, "enters": [12]},`,
  `{"id": 4, "kind": "scene", "title": "Supper", "parent": 1, "length": 240,`,
  `"enters": [12, 14, 15]}]},`,
  `"roles": [{"id": 11, "name": "Host", "change": 60}, {"id": 12, "name": "Guest", "change": 60},`,
  `{"id": 13, "name": "Porter", "change": 60}, {"id": 14, "name": "Cook", "change": 60},`,
  `{"id": 15, "name": "Maid", "change": 30}],`,
  `"actors": [{"id": 21, "name": "Ann"}, {"id": 22, "name": "Bob"}, {"id": 23, "name": "Cy"}],`,
  `"proposal": [[11, 21], [12, 22], [13, 23], [14, 21], [15, 23]], "next_id": 30}`,
].join("")
