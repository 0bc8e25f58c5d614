import math
import test_tabs { BrowserTab, css, open_tab, wait }
import ./draw/flags
import ./player { anchor_a, anchor_b, canvas, click_at, color_at, picked, pixels, point }
import ./rules/attempt { Attempt }
import ./rules/fixtures { hanging, recut_one }
import ./rules/level { Level }
import ./rules/levels
import ./rules/rig { Rig }
import ./rules/vector { Vector }
import ./rules/web
import ./setter { place }

with test_tabs

fn shows_ropes(tab: BrowserTab, ropes: Str) -> Bool {
  tab.name_of(canvas()) == "Two peaks, with {ropes} between them"
}

test "a drag between anchors ties a rope, once" {
  tab = open_tab("/")
  player.drag(tab, anchor_a, anchor_b)
  wait(2s)
  expect shows_ropes(tab, "1 rope") and color_at(tab, 40.0, 31.0).a > 100
  player.drag(tab, anchor_b, anchor_a)
  expect shows_ropes(tab, "1 rope") and tab.is_visible("A rope already joins those two places.")
}

test "a drag from or to thin air explains itself" {
  tab = open_tab("/")
  player.drag(tab, anchor_a, (60.0, 10.0))
  expect tab.is_visible("End a rope on an anchor, a knot or another rope.")
  player.drag(tab, (40.0, 60.0), anchor_b)
  expect tab.is_visible("Start a rope from an anchor, a knot or another rope.")
  expect shows_ropes(tab, "0 ropes")
}

test "an interrupted touch ties nothing, and a stray finger doesn't spoil a drag" {
  tab = open_tab("/")
  (left, right, y) = (pixels(tab, 22.0), pixels(tab, 98.0), pixels(tab, 31.0))
  tab.finger_down(canvas(), left, y)
  tab.finger_move(canvas(), right, y)
  tab.cancel_touch()
  expect shows_ropes(tab, "0 ropes")

  tab.finger_down(canvas(), left, y)
  tab.finger_down(canvas(), 300.0, 50.0, finger: 2)
  tab.finger_up(finger: 2)
  tab.finger_move(canvas(), right, y)
  tab.finger_up()
  expect shows_ropes(tab, "1 rope")
}

test "touching the picture doesn't disturb a walk" {
  tab = player.open_with_line(82)
  tab.click("Send her across")
  wait(1s)
  click_at(tab, anchor_a)
  expect tab.is_visible("Stop")
}

test "a press that began before a walk doesn't disturb it" {
  tab = player.open_with_line(78)
  point(tab, anchor_a)
  tab.pointer_down()
  point(tab, each(anchor_a, anchor_b))
  tab.press("w")
  tab.pointer_up()
  expect tab.is_visible("Stop")
  expect not tab.is_visible("End a rope on an anchor, a knot or another rope.")
}

test "no gesture that ends during a walk changes anything or is complained of" {
  set_time_limit(120s)
  tab = player.open_with_line(78)
  places = [anchor_a, (60.0, 38.6), (60.0, 10.0)]  // An anchor, the rope and thin air.
  for from in places {
    for to in places {
      for sets_off in ["before", "at the press", "after the move"] {
        point(tab, from)
        if sets_off == "before" { tab.press("w") }
        tab.pointer_down()
        if sets_off == "at the press" { tab.press("w") }
        point(tab, to)
        if sets_off == "after the move" { tab.press("w") }
        tab.pointer_up()
        expect tab.is_visible("Stop") and not tab.screen().contains("another rope.")
        tab.press("w")
        expect tab.is_visible("Rope A–B") and shows_ropes(tab, "1 rope")
      }
    }
  }
}

test "while editing, a drag moves a place by whole feet, as one step, and ties nothing" {
  set_time_limit(120s)
  tab = setter.open_new()
  tab.click("Edit")
  setter.add(tab, "horn", 45, 10)
  for (name, from, to, dropped) in [
    ("A", anchor_a, (30.2, 39.8), "(30, 40)"),
    ("B", (99.0, 32.0), (100.0, 32.0), "(99, 31)"),
    ("Horn 1", (45.0, 10.0), (70.0, 20.0), "(70, 20)"),
    ("Flag 1", (60.0, 43.0), (50.0, 60.0), "(50, 60)"),
  ] {
    before = place(tab, name)
    player.drag(tab, from, to)
    expect place(tab, name) == dropped
    tab.click("Undo")
    expect place(tab, name) == before
  }

  player.drag(tab, anchor_a, anchor_b)
  expect tab.is_visible("A has to lie 15 to 40 ft across, and 20 to 60 ft down.")
  player.drag(tab, (40.0, 60.0), anchor_b)
  expect tab.is_visible("Drag A, B, a rock's tip or a flag.")
  expect place(tab, "A") == "(22, 31)" and shows_ropes(tab, "0 ropes")
}

test "while editing, a click moves and picks nothing, and a drag moves nothing as she walks" {
  set_time_limit(120s)
  tab = setter.open_won()
  tab.click("Edit")
  advice =
    "Drag A, B, a rock's tip or a flag, or type its place in feet. Switch to Rig to tie ropes."
  flag = (60.0, 43.0)
  rope = (40.0, 40.3)
  for spot in [flag, rope] {
    click_at(tab, spot)
    expect player.dock(tab) == [advice] and picked(tab) == []
    expect place(tab, "Flag 1") == "(60, 43)" and setter.awards(tab) == setter.starred_at(81)
  }

  tab.click("Send her across")
  player.drag(tab, flag, (50.0, 50.0))
  expect tab.is_visible("Stop") and tab.count(css(".toast")) == 0
  expect test_tabs.becomes_true(20s, () => tab.is_visible("She's across!"))
  expect place(tab, "Flag 1") == "(60, 43)"
  tab.click("Rig")
  click_at(tab, rope)
  expect picked(tab) == ["Rope A–B", "81 ft"]
}

// The sky is bright that near the horizon, and rock is dark.
fn shows_rock(tab: BrowserTab, x: F64, y: F64) -> Bool {
  wait(1s)
  tab.color_at(css("canvas:first-child"), pixels(tab, x), pixels(tab, y)).r < 100
}

test "rock is painted where it's dropped, and Escape leaves it where it was" {
  set_time_limit(120s)
  tab = setter.open_new()
  tab.click("Edit")
  setter.add(tab, "horn", 70, 10)
  point(tab, anchor_a)
  tab.pointer_down()
  point(tab, (40.0, 31.0))
  tab.press("escape")
  tab.pointer_up()
  expect not shows_rock(tab, 27.0, 35.0) and not shows_rock(tab, 70.0, 35.0)
  player.drag(tab, anchor_a, (40.0, 31.0))
  player.drag(tab, (70.0, 10.0), (70.0, 50.0))
  expect shows_rock(tab, 27.0, 35.0) and shows_rock(tab, 70.0, 35.0)
}

// The feet in one of the pixels that knots are measured in.
fn pen_pixel(tab: BrowserTab) -> F64 { (1.0 / pixels(tab, 1.0)).clamp(0.11, 0.22) }

// Finds the middle of a knot that hangs here, and makes sure that it's drawn there.
fn drawn_middle(tab: BrowserTab, level: Level, hanging_at: Vector) -> Vector {
  middle = flags.clear_of_numbers(level.flags, hanging_at, 16.0 * pen_pixel(tab))
  for side in [-5.0, 5.0] {
    expect color_at(tab, middle.x + side * pen_pixel(tab), middle.y).b > 230
  }

  middle
}

// Night Web's hint with E–2 at 18 ft, where knot 2 hangs on flag 4's number.
fn knot_on_a_flag() -> (Level, Rig) {
  night_web = levels.all[7]
  (night_web, recut_one(night_web, "E–2", 18))
}

test "a knot that's drawn beside a flag is picked and tied to there" {
  set_time_limit(120s)
  (night_web, plan) = knot_on_a_flag()
  tab = player.open_still(night_web, plan)
  tab.resize(1280, 800)
  wait(1s)
  knot = drawn_middle(tab, night_web, hanging(night_web, plan, 2))
  click_at(tab, (knot.x, knot.y - 4.0 / pixels(tab, 1.0)))
  expect picked(tab).first() == "Slide knot 2"

  tab.press("escape")
  tab.resize(1920, 1080)
  wait(1s)
  middle = drawn_middle(tab, night_web, hanging(night_web, plan, 2))
  spot = (middle.x, middle.y)
  click_at(tab, spot)
  expect picked(tab).first() == "Slide knot 2"

  tab.click("Remove 2–B")
  b = (102.0, 40.0)
  for (from, to, name) in [(b, spot, "B–2"), (spot, b, "2–B")] {
    wait(1s)
    player.drag(tab, from, to)
    expect picked(tab) == ["Rope {name}", "27 ft"] and shows_ropes(tab, "7 ropes")
    tab.click("Undo")
  }
}

// A knot is 8.5 of the pen's pixels from its middle to its rim. In the largest window, that's more
// than the pointer's reach.
test "every knot is picked right out to its rim, in a window of any size" {
  set_time_limit(180s)
  (width, height) = each((360, 740), (1280, 800), (1920, 1080), (3200, 1900))
  (night_web, plan) = knot_on_a_flag()
  tab = player.open_still(night_web, plan)
  tab.resize(width, height)
  wait(1s)
  rim = 8.5 * pen_pixel(tab) - 1.0 / pixels(tab, 1.0)
  middles = [1, 2].map(knot => drawn_middle(tab, night_web, hanging(night_web, plan, knot)))
  for eighth in 0..8 {
    angle = F64(eighth) * math.tau / 8.0
    for index, middle in middles {
      click_at(tab, (middle.x + angle.cos() * rim, middle.y + angle.sin() * rim))
      expect picked(tab).first() == "Slide knot {index + 1}"
    }
  }
}

test "a fallen knot is picked where it's drawn, even if it's back before the press ends" {
  set_time_limit(120s)
  sky_bridge = levels.all[5]
  tab = player.open_sample(6)
  for _ in 0..2 { tab.click("Shorten C–1") }
  plan = recut_one(sky_bridge, "C–1", 32)
  step = Attempt.of(sky_bridge, plan)?.last_step() else panic("there's a route")
  wreck = web.hang(sky_bridge, plan, stance: step.spot.stance(plan), near: step.web, torn: 2)
  player.cross(tab)
  wait(2s)
  middle = drawn_middle(tab, sky_bridge, wreck.points.get(:knot(1)) else panic("it's still tied"))
  point(tab, (middle.x, middle.y))
  tab.pointer_down()
  wait(each(0s, 2s))
  tab.pointer_up()
  expect picked(tab).first() == "Slide knot 1"
}
