import test_tabs { wait }
import ./player { color_at, open_with_line }

with test_tabs

// A line of 90 ft hangs 21.3 ft when it's empty, and 24.4 ft under her. Her shoulders are then
// 31 + 24.4 - 4.5 = 50.9 ft down the picture.
test "the empty line and the band of her reach are drawn where they belong" {
  tab = open_with_line(90)
  tab.press("escape")
  wait(2s)
  expect color_at(tab, 60.0, 52.3).a > 120
  expect color_at(tab, 60.0, 53.1).a > 30 and color_at(tab, 60.0, 48.7).a > 30
  expect color_at(tab, 60.0, 53.8).a == 0 and color_at(tab, 60.0, 48.0).a == 0
}

// A's load is 195 of 300 lb, so its dial is filled to about eight o'clock.
test "an anchor's dial shows its share of the limit" {
  tab = open_with_line(82)
  tab.type("Try her weight", "41")
  wait(1s)
  expect color_at(tab, 22.0, 32.4).g > 200 and color_at(tab, 20.6, 31.0).g < 150
}
