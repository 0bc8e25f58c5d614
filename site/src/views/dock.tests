import test_tabs
import ../player { dock, drag }

with test_tabs

test "she's said not to pass an anchor just when the only line does" {
  tab = player.open_sample(3)
  how = "Drag between anchors, knots and ropes to tie one."
  tab.click("Remove 1–B")
  expect dock(tab) == ["She needs a line from A to B. {how}"]
  drag(tab, (60.0, 9.0), (100.0, 38.0))
  expect dock(tab) == ["She needs a line from A to B, and can't pass another anchor. {how}"]
  tab.click("Remove C–1")
  expect dock(tab) == ["She needs a line from A to B. {how}"]
}
