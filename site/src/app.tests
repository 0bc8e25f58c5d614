import test_tabs { css, open_tab }

with test_tabs

test "the page opens on a picture of the peaks" {
  tab = open_tab("/")
  expect tab.title() == "A Web Between Peaks"
  expect tab.color_at(css("canvas:first-child"), 400.0, 50.0).a == 255
}
