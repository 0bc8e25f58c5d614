import test_tabs { BrowserTab, open_tab, wait }
import ./player { anchor_a, anchor_b, canvas, color_at, pixels, point }

with test_tabs

fn shows_ropes(tab: BrowserTab, ropes: Str) -> Bool {
  tab.name_of(canvas()) == "Two peaks, with {ropes} between them"
}

test "a drag between anchors ties a rope, once" {
  tab = open_tab("/")
  player.drag(tab, anchor_a, anchor_b)
  wait(2s)
  expect shows_ropes(tab, "1 rope") and color_at(tab, 40.0, 31.0).a > 100
  player.drag(tab, anchor_b, anchor_a)
  expect shows_ropes(tab, "1 rope") and tab.is_visible("A rope already joins those two places.")
}

test "a drag from or to thin air explains itself" {
  tab = open_tab("/")
  player.drag(tab, anchor_a, (60.0, 10.0))
  expect tab.is_visible("End a rope on an anchor, a knot or another rope.")
  player.drag(tab, (40.0, 60.0), anchor_b)
  expect tab.is_visible("Start a rope from an anchor, a knot or another rope.")
  expect shows_ropes(tab, "0 ropes")
}

test "an interrupted touch ties nothing, and a stray finger doesn't spoil a drag" {
  tab = open_tab("/")
  (left, right, y) = (pixels(tab, 22.0), pixels(tab, 98.0), pixels(tab, 31.0))
  tab.finger_down(canvas(), left, y)
  tab.finger_move(canvas(), right, y)
  tab.cancel_touch()
  expect shows_ropes(tab, "0 ropes")

  tab.finger_down(canvas(), left, y)
  tab.finger_down(canvas(), 300.0, 50.0, finger: 2)
  tab.finger_up(finger: 2)
  tab.finger_move(canvas(), right, y)
  tab.finger_up()
  expect shows_ropes(tab, "1 rope")
}

test "touching the picture doesn't disturb a walk" {
  tab = player.open_with_line(82)
  tab.click("Send her across")
  wait(1s)
  player.drag(tab, anchor_a, anchor_a)
  expect tab.is_visible("Stop")
}

test "nor does a press that began before the walk" {
  tab = player.open_with_line(78)
  point(tab, anchor_a)
  tab.pointer_down()
  point(tab, each(anchor_a, anchor_b))
  tab.press("w")
  tab.pointer_up()
  expect tab.is_visible("Stop")
  expect not tab.is_visible("End a rope on an anchor, a knot or another rope.")
}

test "no gesture that ends during a walk changes anything or is complained of" {
  set_time_limit(120s)
  tab = player.open_with_line(78)
  places = [anchor_a, (60.0, 38.6), (60.0, 10.0)]  // An anchor, the rope and thin air.
  for from in places {
    for to in places {
      for sets_off in ["before", "at the press", "after the move"] {
        point(tab, from)
        if sets_off == "before" { tab.press("w") }
        tab.pointer_down()
        if sets_off == "at the press" { tab.press("w") }
        point(tab, to)
        if sets_off == "after the move" { tab.press("w") }
        tab.pointer_up()
        expect tab.is_visible("Stop") and not tab.screen().contains("another rope.")
        tab.press("w")
        expect tab.is_visible("Rope A–B") and shows_ropes(tab, "1 rope")
      }
    }
  }
}
