// What a player does with crossings of their own.
import test_tabs { BrowserTab, css }
import ./player

// Opens the page, and adds a crossing.
pub fn open_new() -> BrowserTab {
  tab = test_tabs.open_tab("/")
  tab.set_frame_rate(4)
  tab.click("New crossing")
  tab
}

// Ties a line between A and B, where they are at first.
pub fn tie_line(tab: BrowserTab, feet: Int) {
  player.drag(tab, player.anchor_a, player.anchor_b)
  for _ in 0..(feet - 76) / 5 { tab.click("Lengthen by 5 ft") }
  for _ in 0..(feet - 76) % 5 { tab.click("Lengthen by 1 ft") }
}

// The star, the best and the hint's button, as far as there are any.
pub fn awards(tab: BrowserTab) -> List<Text> {
  tab.texts(css(".facts span"))[2..] + tab.texts(css(".briefing header button"))
}

pub fn starred_at(feet: Int) -> List<Text> {
  ["{feet} ft or less", "Your best is {feet} ft", "Hint"]
}

pub fn title(tab: BrowserTab) -> Text { tab.texts(css(".briefing header h2")).join("") }

pub fn listed(tab: BrowserTab) -> List<Text> {
  tab.click("My crossings")
  lines = tab.texts(css(".shelf span, .shelf p"))
  tab.press("escape")
  lines
}

// Opens one of "My crossings", counting from 1.
pub fn choose_mine(tab: BrowserTab, number: Int) {
  tab.click("My crossings")
  tab.click(css(".shelf button:nth-of-type({number})"))
}
