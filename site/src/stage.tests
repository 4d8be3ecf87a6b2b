import test_tabs { BrowserTab, css, wait }
import ./art/pen { Point, at }
import ./helpers { day, give, open_fresh, open_summer, plan_block }
import ./rules/fixtures { plain }
import ./rules/summer { Summer }

with test_tabs

// The canvas's color at a point of the scene, as "rrggbb".
fn color(tab: BrowserTab, point: Point) -> Text {
  wait(500ms)
  pixel = point * (tab.bounding_box(css("canvas")).width / 900.0)
  found = tab.color_at(css("canvas"), pixel.x, pixel.y)
  "{found.r.hex(2)}{found.g.hex(2)}{found.b.hex(2)}"
}

const grass = "a8d081"
const canada_wing = "8b7159"
const arrow_red = "c5221f"

test "a goose that's sent paddling this week is drawn on the pond" {
  tab = open_fresh()
  tab.set_reduced_motion(true)
  plan_block(tab, "Paddle", day("digby", 2), day("digby", 2))
  expect color(tab, at(645.0, 512.0)) != canada_wing
  tab.click("Play this week")
  expect color(tab, at(645.0, 512.0)) == canada_wing
}

test "a goose is drawn at the rope that it's given" {
  tab = open_fresh()
  tab.click("Ropes")
  bottom_left = at(82.0, 552.0)
  expect color(tab, bottom_left) == grass
  give(tab, "Digby", 10)
  expect color(tab, bottom_left) == canada_wing
}

test "the piano is drawn on its tile once it has been moved in" {
  piano = Summer(1, :lodge).season().palace(4).furniture.first_where(item => item.piece == :piano)
  tile = piano?.tile else panic("there's no piano")
  lid = at(282.0 + 56.0 * F64(tile.column) + 11.0, 208.0 + 56.0 * F64(tile.row) + 3.0)
  tab = open_fresh()
  tab.click("Ropes")
  expect color(tab, lid) != "2b2430"
  for _ in 0..4 { tab.click("Play this week") }
  expect color(tab, lid) == "2b2430"
}

test "a piece that's wedged in has no arrow on the roof" {
  // In summer 16, Ivy is low enough to loosen everything, but the piano gets in the clock's way.
  tab = open_summer(plain(16))
  (below_trolley, below_clock) = (at(282.0, 302.0), at(282.0, 414.0))
  expect color(tab, below_trolley) == arrow_red
  expect color(tab, below_clock) != arrow_red
}
