import test_tabs { css, open_tab }
import ./player

with test_tabs

test "the page opens on a picture of the peaks" {
  tab = open_tab("/")
  expect tab.title() == "A Web Between Peaks"
  expect tab.color_at(css("canvas:first-child"), 400.0, 50.0).a == 255
}

test "the page fits a phone" {
  tab = player.open_with_line(78)
  tab.resize(360, 740)
  expect not tab.overflows_horizontally(css("html"))
}

test "a phone on its side has room for the whole picture" {
  tab = open_tab("/")
  tab.resize(800, 360)
  expect tab.bounding_box(player.canvas()).height < 360.0
}

// A finger on the picture draws a rope, so scrolling needs a fingertip's room outside it.
test "any window has room for the whole picture, in proportion, and for a finger to scroll by" {
  set_time_limit(120s)
  tab = open_tab("/")
  tab.set_frame_rate(4)
  for width in [320, 568, 896, 897, 1400] {
    for height in [280, 430, 900] {
      tab.resize(width, height)
      box = tab.bounding_box(player.canvas())
      expect box.height <= F64(height - 44) and box.width >= 280.0
      expect (box.width / box.height).is_near(120.0 / 75.0, 0.01)
      expect not tab.overflows_horizontally(css("html"))
    }
  }
}

test "sound stays off once it's turned off" {
  tab = open_tab("/")
  tab.click("Turn sound off")
  tab.reload()
  expect tab.is_visible("Turn sound on")
}

test "the page survives random use" {
  set_time_limit(120s)
  player.open_sample(each(2, 7)).run_random_steps(60)
}

test "README.md's way to win First Light works as shown" {
  set_time_limit(120s)
  tab = open_tab("/")
  player.drag(tab, player.anchor_a, player.anchor_b)
  expect player.lengths(tab) == "A–B 76 ft" and player.red_worsts(tab) == ["487 lb", "485 lb"]
  player.cross(tab)
  expect player.dock(tab)[0] == "Anchor A was overloaded"
  tab.click(css("button", text: "+5"))
  expect player.lengths(tab) == "A–B 81 ft" and player.worsts(tab) == ["212 lb", "210 lb"]
  expect player.dock(tab)[0].starts_with("Her reach covers every flag.")
  player.cross(tab)
  expect player.dock(tab)
    == ["She's across!", "Every anchor held, on 81 ft of rope. That earns the star."]
}
