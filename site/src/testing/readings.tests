// What the page shows, read back as text.
import test_tabs { BrowserTab, css, role }

// Returns the roles covered, the actors, the tight changes, the most on stage and the length.
pub fn figures(tab: BrowserTab) -> List<Text> { tab.texts(css(".summary dd")) }

// Returns each actor's name followed by their roles.
pub fn cast_list(tab: BrowserTab) -> Text {
  tab.texts(css(".lane .actor, .lane .role-chip")).join(" ")
}

pub fn pinned_roles(tab: BrowserTab) -> List<Text> { tab.texts(css(".role-chip.pinned")) }

// Returns each row of the outline, with its running time.
pub fn outline_rows(tab: BrowserTab) -> Text {
  tab.texts(css(".entry-name, .entry-time")).join(" ")
}

pub fn chips(tab: BrowserTab, cue: Str) -> Text {
  tab.texts(css(".cues-{cue} .chip")).map(chip => chip.replace(" ×", "")).join(", ")
}

// Returns the write-outs that Casting lists.
pub fn write_outs(tab: BrowserTab) -> List<Text> { tab.texts(css(".write-outs .write-out")) }

pub fn is_on_just(tab: BrowserTab, name: Str, times: [Str]) -> Bool {
  tab.count(css(".stint[aria-label^=\"{name}\"]")) == times.size
    and times.all(span => tab.is_visible(role(:img, "{name}, {span}")))
}

pub fn is_asking(tab: BrowserTab) -> Bool { tab.is_visible(css("dialog")) }

// Returns each line that would be on paper, from anywhere in the page.
pub fn printed(tab: BrowserTab) -> List<Text> {
  tab.set_printing(true)
  lines = tab.texts(css("h1, h2, h3, p, button, .load, .when, .what"))
  tab.set_printing(false)
  lines
}

// Opens the File menu to see what's in it, and closes it again.
pub fn file_commands(tab: BrowserTab) -> List<Text> {
  tab.click("File")
  commands = tab.texts(css(".play-menu button"))
  tab.press("escape")
  commands
}

// Returns the text that the browser has saved for the open play.
pub fn saved_text(tab: BrowserTab) -> Text? { tab.stored(:unsent, "play") }
