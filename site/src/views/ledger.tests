import test_tabs { css, open_tab }
import ../player { anchors, open_with_line, ropes, supply }

with test_tabs

test "nothing is cut at first" {
  tab = open_tab("/")
  expect tab.is_visible("No rope is cut yet.")
  expect supply(tab) == "0 ft cut + 100 ft left = 100 ft supply"
}

test "the figures follow a rope to the end of the supply, and back into it" {
  tab = open_with_line(79)
  expect ropes(tab) == ["A–B 79 ft slack"]
  expect supply(tab) == "79 ft cut + 21 ft left = 100 ft supply"
  expect tab.attribute(css(".bar div"), "style") is some(style) and style.contains(" 79%")
  for _ in 0..22 { tab.click("Lengthen A–B") }
  expect supply(tab) == "100 ft cut + 0 ft left = 100 ft supply"
  expect tab.is_visible("You're 1 ft short of rope. Shorten or remove another.")
  tab.click("Remove A–B")
  expect ropes(tab) == [] and supply(tab) == "0 ft cut + 100 ft left = 100 ft supply"
}

// A foot of stretch in 75 is 40,000 / 75 = 533 lb.
test "a rope that's hauled tight loads both anchors" {
  tab = open_with_line(76)
  tab.click("Shorten A–B")
  expect ropes(tab) == ["A–B 75 ft 533 lb"]
  expect anchors(tab) == ["A 533 lb 300 lb", "B 533 lb 300 lb"]
  expect player.dock(tab) == ["Anchor A is over its limit. Add slack, or share its load."]
}

test "a long figure isn't cut off, and doesn't move the buttons" {
  tab = open_with_line(76)
  button = tab.bounding_box("Shorten A–B")
  for _ in 0..2 { tab.click("Shorten A–B") }
  expect ropes(tab) == ["A–B 74 ft 1,081 lb"] and tab.bounding_box("Shorten A–B") == button
  expect not tab.overflows_horizontally(css("#ropes, #ropes td:nth-child(3)"))
}

// No anchor has more than one taut rope here, so its load is that rope's pull.
test "each rope and anchor of a knotted web has its own figure, however small" {
  tab = player.open_sample(8)
  tab.type("Try her weight", "50")
  expect ropes(tab) == [
    "A–1 33 ft slack", "1–2 59 ft 135 lb", "2–B 29 ft 10 lb", "C–1 20 ft 105 lb", "D–1 28 ft 59 lb",
    "D–2 28 ft slack", "E–2 17 ft 30 lb",
  ]
  expect anchors(tab) == [
    "A 0 lb 170 lb", "B 10 lb 170 lb", "C 105 lb 135 lb", "D 59 lb 220 lb", "E 30 lb 135 lb",
    "F 0 lb 200 lb",
  ]
}
