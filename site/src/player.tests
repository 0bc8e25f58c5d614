// What a player does with the picture. Positions are in the level's feet.
import json
import test_tabs { BrowserTab, TestColor, css }
import ./rules/level { Level }
import ./rules/rig { Rig }

pub fn canvas() -> Text { css("#web") }

pub fn pixels(tab: BrowserTab, feet: F64) -> F64 { feet * tab.bounding_box(canvas()).width / 120.0 }

pub fn point(tab: BrowserTab, at: (F64, F64)) {
  tab.point_at(canvas(), pixels(tab, at.0), pixels(tab, at.1))
}

pub fn drag(tab: BrowserTab, from: (F64, F64), to: (F64, F64)) {
  point(tab, from)
  tab.pointer_down()
  point(tab, to)
  tab.pointer_up()
}

pub fn click_at(tab: BrowserTab, at: (F64, F64)) {
  point(tab, at)
  tab.pointer_down()
  tab.pointer_up()
}

// "Tie without dragging" has to be open.
pub fn tie_by_form(tab: BrowserTab, from: Str, to: Str) {
  tab.type("From", from)
  tab.type("To", to)
  tab.click("Tie")
}

pub fn color_at(tab: BrowserTab, x: F64, y: F64) -> TestColor {
  tab.color_at(canvas(), pixels(tab, x), pixels(tab, y))
}

// The first level's anchors are 76 ft apart.
pub const anchor_a = (22.0, 31.0)
pub const anchor_b = (98.0, 31.0)

pub fn ropes(tab: BrowserTab) -> List<Text> { tab.texts(css("#ropes tbody tr:has(button)")) }
pub fn anchors(tab: BrowserTab) -> List<Text> { tab.texts(css("#anchors tbody tr")) }
pub fn worsts(tab: BrowserTab) -> List<Text> { tab.texts(css("#anchors td:nth-child(3)")) }
pub fn red_worsts(tab: BrowserTab) -> List<Text> { tab.texts(css("#anchors button .danger")) }

// Each rope's name and length, without its pull.
pub fn lengths(tab: BrowserTab) -> Text { tab.texts(css("#ropes b, #ropes .stepper")).join(" ") }

// What's said below the picture of the rope or knot that's picked.
pub fn picked(tab: BrowserTab) -> List<Text> { tab.texts(css(".adjuster small, .adjuster b")) }

// The button for an anchor's worst, counting A as 1.
pub fn worst(number: Int) -> Text { css("#anchors tr:nth-child({number}) button") }

pub fn supply(tab: BrowserTab) -> Text { tab.texts(css(".supply")).join("") }

// Opens the first level, and ties a line of this length across it.
pub fn open_with_line(feet: Int) -> BrowserTab {
  tab = test_tabs.open_tab("/")
  tab.set_frame_rate(4)
  drag(tab, anchor_a, anchor_b)
  for _ in 76..feet { tab.click("Lengthen A–B") }
  tab
}

pub fn dock(tab: BrowserTab) -> List<Text> { tab.texts(css(".dock h3, .dock p")) }

// Sends her across, and waits for the attempt to end.
pub fn cross(tab: BrowserTab) {
  tab.set_frame_rate(4)
  tab.click("Send her across")
  expect test_tabs.becomes_true(20s, () => not tab.is_visible("Stop"))
}

// Opens a level, counting from 1, and takes its sample rig.
pub fn open_sample(number: Int) -> BrowserTab {
  tab = test_tabs.open_tab("/")
  tab.set_frame_rate(4)
  choose_level(tab, number)
  tab.click("Hint")
  tab.click("Show me a rig that works")
  tab
}

// Opens a level with this rig saved on it, and with nothing in the picture moving.
pub fn open_still(level: Level, plan: Rig) -> BrowserTab {
  tab = test_tabs.open_blank_tab()
  (name, ropes) = (json.encode(level.name), json.encode(plan.ropes))
  tab.store(:local, "progress", "\{\"open\":{name},\"ropes\":\{{name}:{ropes}}}")
  tab.set_reduced_motion(true)
  tab.visit("/")
  tab.set_frame_rate(4)
  test_tabs.wait(1s)
  tab
}

pub fn choose_level(tab: BrowserTab, number: Int) {
  tab.click(css("[role=tab]:nth-child({number})"))
}
