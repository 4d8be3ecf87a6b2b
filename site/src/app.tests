import test_tabs { css, open_tab, wait }

with test_tabs

test "the page opens on the palace grounds" {
  tab = open_tab("/")
  wait(100ms)
  box = tab.bounding_box(css("canvas"))
  sky = tab.color_at(css("canvas"), 4.0, 4.0)
  lawn = tab.color_at(css("canvas"), 4.0, box.height - 4.0)
  expect sky.b > sky.g and lawn.g > lawn.b
}
