import test_tabs { BrowserTab, css, wait }
import ./helpers { day, open_fresh, plan_block }

with test_tabs

// The values that a curve passes through, read back from its points.
fn curve(tab: BrowserTab, selector: Str) -> List<Int> {
  points = tab.attribute(css(selector), "points") else panic("the curve has no points")
  points.words()
    .list()
    .map(point => baseline - (point.cut(',').1?.to_int() else panic("not a point")))
}

test "the chart shows tiredness fading long before strength does" {
  tab = open_fresh()
  plan_block(tab, "Haul", day("digby", 1), day("digby", 1))
  expect tab.texts(css(".profile h2, .family")) == ["Digby", "Clover's mate"]
  expect curve(tab, ".strength polyline") == [72, 82, 82, 81, 81, 80, 80, 79, 79, 79, 78, 78, 78]
  expect curve(tab, ".tiredness polyline") == [0, 44, 24, 13, 7, 4, 2, 1, 1, 0, 0, 0, 0]
  expect tab.texts(css(".today")) == ["Today: 72 lb strong, 0% tired"]
  tab.click("Play this week")
  expect tab.texts(css(".today")) == ["Today: 82 lb strong, 44% tired"]
}

test "a goose can be chosen by its name or in the picture" {
  tab = open_fresh()
  tab.click("About Gertrude")
  expect tab.has_text(css(".nature"), "Veteran.")
  wait(1s)
  scale = tab.bounding_box(css("canvas")).width / 900.0
  tab.point_at(css("canvas"), 482.0 * scale, 538.0 * scale)
  tab.pointer_down()
  tab.pointer_up()
  expect tab.texts(css(".profile h2, .family")) == ["Moss", "Clover and Digby's gosling"]
}
