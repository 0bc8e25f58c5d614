import test_tabs { css, open_tab, wait }
import ./player { anchors, color_at, cross, dock, open_with_line, ropes }

with test_tabs

test "she can't be sent until there's a line" {
  expect open_tab("/").is_disabled("Send her across")
}

// On a line of 82 ft, each half drops 15.9 ft in a stretched 41.2, so it holds 75 * 41.2 / 15.9,
// which is 194 lb. The breeze moves a pound of that from B to A.
test "trying her weight shows the pull in figures and in color" {
  tab = open_with_line(82)
  tab.type("Try her weight", "41")
  wait(2s)
  expect ropes(tab) == ["A–B 82 ft 195 lb"] and tab.is_visible("41 of 82 ft")
  expect anchors(tab) == ["A 195 lb 198 lb 300 lb", "B 193 lb 196 lb 300 lb"]
  yellow = color_at(tab, 41.0, 38.95)
  expect yellow.r > 235 and yellow.g > 215 and yellow.b < 110
}

test "a good line takes her past the flag to the far peak" {
  tab = open_with_line(82)
  tab.click("Send her across")
  wait(1s)
  expect dock(tab) == ["She has touched 0 of 1 flag."] and color_at(tab, 60.8, 42.0).r == 255
  wait(4s)
  expect dock(tab) == ["She has touched 1 of 1 flag."] and color_at(tab, 59.2, 42.0).r < 120
  wait(2s)
  expect dock(tab)[0] == "She's across!"
}

// A separate calculation gives A 279.6 lb when she's 3 ft out, and 301.9 lb at 4 ft.
test "a tight line fails, and her weight stays there while it's mended" {
  tab = open_with_line(76)
  cross(tab)
  expect dock(tab) == [
    "Anchor A was overloaded",
    "It took 302 lb, and holds 300 lb. She stood 4 ft along the rope from anchor A to anchor B. "
      + "At worst it would take 487 lb, 36 ft along the rope from anchor A to anchor B.",
  ]
  expect anchors(tab)[0] == "A 302 lb 487 lb 300 lb"
  for _ in 0..9 { tab.click("Lengthen A–B") }
  expect tab.count(css(".dock.ended")) == 0 and anchors(tab)[0] == "A 150 lb 170 lb 300 lb"
}

test "a line that's too short misses the flag" {
  tab = open_with_line(79)
  cross(tab)
  expect dock(tab)
    == ["She missed 1 flag", "Every anchor held and she reached B, but she passed above flag 1."]
}

test "stopping, or changing the rope under her, calls her back" {
  set_time_limit(120s)
  tab = open_with_line(82)
  tab.click("Send her across")
  wait(2s)
  tab.click(each("Stop", "Shorten A–B", "Remove A–B"))
  wait(6s)
  expect tab.value("Try her weight") == "0" and tab.count(css(".dock.ended")) == 0
}

test "the line falls, and then the picture returns to the moment of the overload" {
  tab = open_with_line(76)
  cross(tab)
  wait(1.5s)
  expect color_at(tab, 90.0, 31.25).a < 100
  wait(2s)
  expect color_at(tab, 90.0, 31.25).a == 255
}

// Sky Bridge's anchors are 72 ft apart, and 29 ft above the picture's bottom edge.
test "a slack line sinks her, and her weight stays there while it's mended" {
  tab = open_tab("/")
  tab.set_frame_rate(4)
  player.choose_level(tab, 6)
  player.drag(tab, (24.0, 46.0), (96.0, 46.0))
  for feet in [5, 5, 5, 5, 5, 5, 5, 1, 1, 1] { tab.click("Lengthen by {feet} ft") }
  expect color_at(tab, 20.5, 74.5).a < 60
  cross(tab)
  expect dock(tab) == [
    "She sank into the valley",
    "She stood 29 ft along the rope from anchor A to anchor B. Every anchor held.",
  ]
  wait(2s)
  alarm = color_at(tab, 20.5, 74.5)
  expect alarm.a > 60 and alarm.r > 200 and alarm.g < 150
  expect tab.is_visible("29 of 110 ft")
  tab.click("Shorten A–B")
  expect tab.count(css(".dock.ended")) == 0 and tab.value("Try her weight") == "29"
  tab.type("Try her weight", "109")
  expect tab.is_visible("109 of 109 ft")
}

// With C's rope let out, A takes all of her weight, and the line's pull toward B as well.
test "an overload at a knot stops her there, and names the knot" {
  tab = player.open_sample(2)
  for _ in 0..3 { tab.click("Lengthen C–1") }
  cross(tab)
  expect dock(tab) == [
    "Anchor A was overloaded",
    "It took 162 lb, and holds 160 lb. She stood at knot 1. "
      + "At worst it would take 256 lb, 27 ft along the rope from knot 1 to anchor B.",
  ]
  expect tab.is_visible("5 of 77 ft") and anchors(tab)[0] == "A 162 lb 256 lb 160 lb"
}

// At 40 ft along 90, she's 29.7 ft right of A and 26.9 ft below it, which is just inside the spire.
test "rock stops her, and her weight stays there while the rig is mended" {
  tab = open_tab("/")
  tab.set_frame_rate(4)
  player.choose_level(tab, 6)
  player.drag(tab, (24.0, 46.0), (96.0, 46.0))
  for feet in [5, 5, 5, 1, 1, 1] { tab.click("Lengthen by {feet} ft") }
  wait(2s)
  expect color_at(tab, 56.0, 74.5).a < 60
  cross(tab)
  expect dock(tab) == [
    "She ran into the rock",
    "She stood 40 ft along the rope from anchor A to anchor B. Every anchor held.",
  ]
  wait(2s)
  alarm = color_at(tab, 56.0, 74.5)
  expect alarm.a > 60 and alarm.r > 200 and alarm.g < 150
  expect tab.is_visible("40 of 90 ft") and tab.count(css(".crossed, .starred")) == 0
  tab.click("Shorten A–B")
  expect tab.count(css(".dock.ended")) == 0 and tab.value("Try her weight") == "40"
}
