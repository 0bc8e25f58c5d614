import test_tabs { css, open_tab }
import ../player { anchors, open_with_line, red_worsts, ropes, supply, worst, worsts }
import ../rules/fixtures
import ../rules/levels
import ../setter

with test_tabs

test "nothing is cut at first" {
  tab = open_tab("/")
  expect tab.is_visible("No rope is cut yet.")
  expect supply(tab) == "0 ft cut + 100 ft left = 100 ft supply"
}

test "the figures follow a rope to the end of the supply, and back into it" {
  tab = open_with_line(79)
  expect ropes(tab) == ["A–B 79 ft slack"]
  expect supply(tab) == "79 ft cut + 21 ft left = 100 ft supply"
  expect tab.attribute(css(".bar div"), "style") is some(style) and style.contains(" 79%")
  for _ in 0..22 { tab.click("Lengthen A–B") }
  expect supply(tab) == "100 ft cut + 0 ft left = 100 ft supply"
  expect tab.is_visible("You're 1 ft short of rope. Shorten or remove another.")
  tab.click("Remove A–B")
  expect ropes(tab) == [] and supply(tab) == "0 ft cut + 100 ft left = 100 ft supply"
}

// A foot of stretch in 75 is 40,000 / 75 = 533 lb.
test "a rope that's hauled tight loads both anchors" {
  tab = open_with_line(76)
  tab.click("Shorten A–B")
  expect ropes(tab) == ["A–B 75 ft 533 lb"]
  expect anchors(tab) == ["A 533 lb 743 lb 300 lb", "B 533 lb 741 lb 300 lb"]
  expect player.dock(tab) == ["Anchor A is over its limit. Add slack, or share its load."]
}

test "a long figure isn't cut off, and doesn't move the buttons" {
  tab = open_with_line(76)
  button = tab.bounding_box("Shorten A–B")
  for _ in 0..2 { tab.click("Shorten A–B") }
  expect ropes(tab) == ["A–B 74 ft 1,081 lb"] and tab.bounding_box("Shorten A–B") == button
  expect not tab.overflows_horizontally(css("#ropes, #ropes td:nth-child(3)"))
}

// No anchor has more than one taut rope here, so its load is that rope's pull.
test "each rope and anchor of a knotted web has its own figure, however small" {
  tab = player.open_sample(8)
  tab.type("Try her weight", "50")
  expect ropes(tab) == [
    "A–1 33 ft slack", "1–2 59 ft 135 lb", "2–B 29 ft 10 lb", "C–1 20 ft 105 lb", "D–1 28 ft 59 lb",
    "D–2 28 ft slack", "E–2 17 ft 30 lb",
  ]
  expect anchors(tab) == [
    "A 0 lb 150 lb 170 lb", "B 10 lb 150 lb 170 lb", "C 105 lb 109 lb 135 lb",
    "D 59 lb 181 lb 220 lb", "E 30 lb 131 lb 135 lb", "F 0 lb 0 lb 200 lb",
  ]
}

test "each worst follows the rig without her being sent, and pressing it stands her there" {
  tab = open_tab("/")
  tab.set_frame_rate(4)
  expect worsts(tab) == ["–", "–"] and tab.count(css("#anchors tbody button")) == 0
  player.drag(tab, player.anchor_a, player.anchor_b)
  expect anchors(tab) == ["A 0 lb 487 lb 300 lb", "B 0 lb 485 lb 300 lb"]
  expect red_worsts(tab) == ["487 lb", "485 lb"]
  button = tab.bounding_box(worst(2))
  tab.click("Try her weight at B's worst, 485 lb")
  expect tab.is_visible("38 of 76 ft") and anchors(tab)[1] == "B 485 lb 485 lb 300 lb"
  expect tab.bounding_box(worst(2)) == button
  tab.click("Lengthen by 5 ft")
  expect worsts(tab) == ["212 lb", "210 lb"] and red_worsts(tab) == []
  tab.click("Undo")
  expect red_worsts(tab) == ["487 lb", "485 lb"]
  tab.click("Remove A–B")
  expect worsts(tab) == ["–", "–"] and tab.count(css("#anchors tbody button")) == 0
}

test "a worst is pressed by keyboard too, and calls her back from a walk as the slider would" {
  tab = open_with_line(76)
  tab.click("Send her across")
  tab.press_in(worst(1), each("enter", "space"))
  test_tabs.wait(2s)
  expect tab.is_visible("36 of 76 ft") and tab.is_focused(worst(1))
  expect tab.is_visible("Send her across") and tab.count(css(".dock.ended")) == 0
}

test "of equal loads the earliest is the worst, even for an anchor with no rope" {
  set_time_limit(120s)
  tab = player.open_sample(8)
  expect worsts(tab) == ["150 lb", "150 lb", "109 lb", "181 lb", "131 lb", "0 lb"]
  for (number, feet) in [(5, 69), (6, 0)] {
    tab.click(worst(number))
    expect tab.is_visible("{feet} of 121 ft")
  }

  player.cross(tab)
  expect player.dock(tab)
    == ["She's across!", "Every anchor held, on 214 ft of rope. 213 ft earns the star."]
}

test "the slider shows each worst first where it's pressed, and never more" {
  set_time_limit(120s)
  tab = player.open_sample(6)
  for _ in 0..2 { tab.click("Shorten C–1") }
  expect worsts(tab) == ["140 lb", "154 lb", "288 lb", "274 lb"]
  expect red_worsts(tab) == ["288 lb", "274 lb"]
  var loads = List<List<Int>>()
  for foot in 0..=90 {
    tab.type("Try her weight", "{foot}")
    figures = tab.texts(css("#anchors td:nth-child(2)"))
    loads.push(figures.map(it => it.cut(' ').0.to_int() else panic("a load is a number")))
  }

  for anchor, most in [140, 154, 288, 274] {
    tab.click(worst(anchor + 1))
    expect loads.all(it => it[anchor] <= most)
    expect loads.find_where(it => it[anchor] == most) == tab.value("Try her weight").to_int()
  }
}

test "a setter's worst is red only over the limit, and is judged past rock" {
  set_time_limit(120s)
  tab = setter.open_new()
  setter.tie_line(tab, 83)
  tab.click("Edit")
  setter.set(tab, "A holds", "186")
  tab.click("Rig")
  expect worsts(tab)[0] == "186 lb" and red_worsts(tab) == []
  player.cross(tab)
  expect player.dock(tab)[0] == "She's across!"

  tab.click("Edit")
  setter.set(tab, "A holds", "185")
  tab.click("Rig")
  expect red_worsts(tab) == ["186 lb"]
  player.cross(tab)
  expect player.dock(tab) == [
    "Anchor A was overloaded",
    "It took 186 lb, and holds 185 lb. She stood 31 ft along the rope from anchor A to anchor B.",
  ]

  tab.click("Edit")
  setter.add(tab, "spire", 40, 36)
  tab.click("Rig")
  player.cross(tab)
  expect worsts(tab)[0] == "186 lb" and red_worsts(tab) == ["186 lb"]
  expect player.dock(tab) == [
    "She ran into the rock",
    "She stood 22 ft along the rope from anchor A to anchor B. Every anchor held.",
  ]
}

// A foot of rope that's stretched to 76 pulls 75 * 40,000 lb.
test "the table of anchors has room for the hugest figures" {
  tab = player.open_still(levels.all[0], fixtures.line(1))
  tab.resize(each(1280, 360), 800)
  expect anchors(tab)[0] == "A 3,000,000 lb 3,000,000 lb 300 lb"
  expect not tab.overflows_horizontally(css("html, aside, #anchors, #anchors *"))
  (table, side) = (tab.bounding_box(css("#anchors table")), tab.bounding_box(css("aside")))
  expect table.x + table.width <= side.x + side.width
}
