// What a director does on the page, with any play.
import test_tabs { BrowserTab, css, open_tab, role }

pub fn open_saved(play: Str) -> BrowserTab {
  tab = open_tab("/")
  tab.store(:unsent, "play", play)
  tab.reload()
  tab
}

pub fn row(name: Str) -> Text { css(".entry-name", text: name) }

pub fn click_each(tab: BrowserTab, targets: [Str]) {
  for target in targets { tab.click(target) }
}

pub fn enter(tab: BrowserTab, field: Str, text: Str) {
  tab.type(field, text)
  tab.press("enter")
}

// Types a key at a time, wherever the focus is.
pub fn type_on(tab: BrowserTab, text: Str) {
  for letter in text.chars {
    tab.press(if letter == ' ' { "space" } else { "{letter}" })
  }
}

pub fn cut(tab: BrowserTab, name: Str) {
  tab.click(row(name))
  tab.click("Cut {name}")
}

pub fn pin(tab: BrowserTab, role: Str, actor: Str) {
  tab.click("Cast {role}")
  tab.click(css(".choice", text: "Pin to {actor}"))
}

pub fn write_out(tab: BrowserTab, name: Str, section: Str) {
  tab.click(row(section))
  tab.click("Write a role out")
  tab.click(role(:menuitem, name))
}

// Opens an actor's menu of swaps, and returns what it offers.
pub fn open_swap_menu(tab: BrowserTab, actor: Str) -> List<Text> {
  tab.click("Company")
  tab.click("{actor}: Swap roles with")
  tab.texts(css(".partner"))
}

// Makes the swap, and goes back to Casting.
pub fn swap(tab: BrowserTab, actor: Str, other: Str) {
  choice =
    open_swap_menu(tab, actor).first_where(it => it.starts_with("{other} (")) else panic("no offer")
  tab.click(choice)
  tab.click("Casting")
}

// Chooses a command from the File menu.
pub fn choose(tab: BrowserTab, command: Str) { click_each(tab, ["File", command]) }

pub fn replace_by(tab: BrowserTab, command: Str) {
  choose(tab, command)
  tab.click("Replace it")
}

pub fn open_file(tab: BrowserTab, contents: [u8]) {
  tab.add_file("play.json", "application/json", contents)
  tab.click("File")
  tab.type(css("input[type=file]"), "play.json")
}
