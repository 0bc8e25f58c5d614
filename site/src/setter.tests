// What a player does with crossings of their own.
import json
import test_tabs { BrowserTab, css }
import ./player
import ./rules/saved { Saved }

// Opens the page, and adds a crossing.
pub fn open_new() -> BrowserTab {
  tab = test_tabs.open_tab("/")
  tab.set_frame_rate(4)
  tab.click("New crossing")
  tab
}

// Ties a line between A and B, where they are at first.
pub fn tie_line(tab: BrowserTab, feet: Int) {
  player.drag(tab, player.anchor_a, player.anchor_b)
  adjust_to(tab, feet)
}

// Brings the selected rope to this length.
pub fn adjust_to(tab: BrowserTab, feet: Int) {
  now = tab.texts(css(".adjuster b"))[0].cut(' ').0.to_int() else panic("a rope is selected")
  verb = if now < feet { "Lengthen" } else { "Shorten" }
  for _ in 0..(feet - now).abs() / 5 { tab.click("{verb} by 5 ft") }
  for _ in 0..(feet - now).abs() % 5 { tab.click("{verb} by 1 ft") }
}

// The star, the best and the hint's button, as far as there are any.
pub fn awards(tab: BrowserTab) -> List<Text> {
  tab.texts(css(".facts span"))[2..] + tab.texts(css(".briefing header button"))
}

pub fn starred_at(feet: Int) -> List<Text> {
  ["{feet} ft or less", "Your best is {feet} ft", "Hint"]
}

pub fn title(tab: BrowserTab) -> Text { tab.texts(css(".briefing header h2")).join("") }

pub fn listed(tab: BrowserTab) -> List<Text> {
  tab.click("My crossings")
  lines = tab.texts(css(".shelf span, .shelf p"))
  tab.press("escape")
  lines
}

// Opens one of "My crossings", counting from 1.
pub fn choose_mine(tab: BrowserTab, number: Int) {
  tab.click("My crossings")
  tab.click(css(".shelf button:nth-of-type({number})"))
}

// Types in one of the editor's fields, and presses Enter.
pub fn set(tab: BrowserTab, field: Str, text: Str) {
  tab.type(field, text)
  tab.press("enter")
}

pub fn add(tab: BrowserTab, kind: Str, x: Int, y: Int) {
  tab.type("New", kind)
  tab.type("Across", "{x}")
  set(tab, "Down", "{y}")
}

pub fn place(tab: BrowserTab, name: Str) -> Text {
  "({tab.value("{name} across")}, {tab.value("{name} down")})"
}

// A new crossing that has been won on 81 ft.
pub fn open_won() -> BrowserTab {
  tab = open_new()
  tie_line(tab, 81)
  player.cross(tab)
  tab
}

// Where the crossing that's open is saved.
pub fn file_of(tab: BrowserTab) -> Text {
  progress = tab.stored(:local, "progress") else panic("a crossing has been opened")
  "crossings/{json.parse(progress).at("open").text()}"
}

// Opens the page on a crossing that's saved like this.
pub fn open_saved(saved: Saved) -> BrowserTab {
  tab = test_tabs.open_blank_tab()
  tab.store(:local, "progress", `{"open":"kept"}`)
  tab.visit("/")
  tab.store_file("crossings/kept", "\{\"order\":1,\"crossing\":{json.encode(saved)}}".bytes)
  tab.reload()
  tab.set_frame_rate(4)
  tab
}

// What the panel says of the crossing that's open.
pub fn brief(tab: BrowserTab) -> Text { tab.texts(css(".briefing > p:not(.facts)")).join("") }
