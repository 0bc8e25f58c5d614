import test_tabs { BrowserTab, css }
import ../player { dock, drag }
import ../setter

with test_tabs

test "she's said not to pass an anchor just when the only line does" {
  tab = player.open_sample(3)
  how = "Drag between anchors, knots and ropes to tie one."
  tab.click("Remove 1–B")
  expect dock(tab) == ["She needs a line from A to B. {how}"]
  drag(tab, (60.0, 9.0), (100.0, 38.0))
  expect dock(tab) == ["She needs a line from A to B, and can't pass another anchor. {how}"]
  tab.click("Remove C–1")
  expect dock(tab) == ["She needs a line from A to B. {how}"]
}

// Sends her across in a window of 1280 by 800, where the whole report has to show beside the
// adjuster without moving the button.
fn cross_in_place(tab: BrowserTab) {
  tab.resize(1280, 800)
  button = tab.bounding_box("Send her across")
  player.cross(tab)
  expect tab.bounding_box("Send her across") == button and button.y + button.height <= 800.0
  (frame, adjuster) = (tab.bounding_box(css(".dock")), tab.bounding_box(css(".adjuster")))
  for words in tab.bounding_boxes(css(".dock h3, .dock p")) {
    expect frame.y < words.y and words.y + words.height < frame.y + frame.height
    expect words.x + words.width <= adjuster.x
  }

  expect not tab.overflows_horizontally(css(".dock, .dock p"))
}

test "an overload report shows whole with a rope picked, and moves nothing" {
  tab = player.open_with_line(76)
  cross_in_place(tab)
  expect dock(tab)[1].ends_with("487 lb, 36 ft along the rope from anchor A to anchor B.")
  expect tab.is_visible("4 of 76 ft")
}

test "a knotted web's overload report shows whole, and its worst can then be pressed" {
  set_time_limit(120s)
  tab = player.open_sample(6)
  for _ in 0..2 { tab.click("Shorten C–1") }
  player.click_at(tab, (60.0, 29.0))
  cross_in_place(tab)
  expect dock(tab)[1].ends_with("288 lb, 16 ft along the rope from knot 1 to knot 2.")
  tab.click(player.worst(3))
  expect tab.is_visible("40 of 90 ft") and tab.count(css(".dock.ended")) == 0
}

// A line of 89 ft across a gap of 91.1 is tight enough for loads of four figures.
test "an overload report with loads of four figures shows whole, and moves nothing" {
  set_time_limit(120s)
  tab = setter.open_new()
  tab.click("Edit")
  for (field, text) in [
    ("A across", "15"), ("B across", "105"), ("A holds", "1000"), ("B holds", "1000"),
  ] {
    setter.set(tab, field, text)
  }

  setter.set(tab, "B down", "45")
  tab.click("Rig")
  drag(tab, (15.0, 31.0), (105.0, 45.0))
  setter.adjust_to(tab, 89)
  cross_in_place(tab)
  expect dock(tab)[1]
    == "It took 1,003 lb, and holds 1,000 lb. "
      + "She stood 8 ft along the rope from anchor A to anchor B. "
      + "At worst it would take 1,053 lb, 39 ft along the rope from anchor A to anchor B."
}

test "the advice names the anchor that's furthest over now, and the report goes by worsts" {
  set_time_limit(120s)
  tab = player.open_sample(4)
  for _ in 0..4 { tab.click("Shorten A–1") }
  expect player.anchors(tab)
    == ["A 774 lb 890 lb 330 lb", "B 564 lb 692 lb 330 lb", "C 694 lb 716 lb 240 lb"]
  expect dock(tab) == ["Anchor C is over its limit. Add slack, or share its load."]
  player.cross(tab)
  expect dock(tab)[0] == "Anchor A was overloaded"
}
