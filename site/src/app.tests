import test_tabs { css, open_tab }
import ./player

with test_tabs

test "the page opens on a picture of the peaks" {
  tab = open_tab("/")
  expect tab.title() == "A Web Between Peaks"
  expect tab.color_at(css("canvas:first-child"), 400.0, 50.0).a == 255
}

test "the page fits a phone" {
  tab = player.open_with_line(78)
  tab.resize(360, 740)
  expect not tab.overflows_horizontally(css("html"))
}

test "a phone on its side shows the whole picture" {
  tab = open_tab("/")
  tab.resize(800, 360)
  expect tab.bounding_box(player.canvas()).height < 360.0
}

test "sound stays off once it's turned off" {
  tab = open_tab("/")
  tab.click("Turn sound off")
  tab.reload()
  expect tab.is_visible("Turn sound on")
}

test "the page survives random use" {
  set_time_limit(120s)
  player.open_sample(each(2, 7)).run_random_steps(60)
}
