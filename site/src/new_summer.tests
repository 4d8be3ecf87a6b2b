import test_tabs { css }
import ./helpers { day, fly_past, fly_south, open_fresh, open_summer, row }
import ./rules/fixtures { plain }
import ./rules/keeper

with test_tabs

test "a new summer replaces the old one for good, unless it's canceled" {
  tab = open_fresh()
  tab.click(day("digby", 1))
  tab.click("New summer")
  tab.click("Cancel")
  expect row(tab, "digby") == "LRRRRRRRRRRR"
  tab.click("New summer")
  tab.click(css("#choose-folly"))
  expect row(tab, "digby") == "RRRRRRRRRRRR" and tab.is_disabled("Undo")
  expect tab.texts(css(".totals b")) == ["629 lb", "990 lb"]
}

test "a replay from a halt keeps the plan and departure day's ropes, and forgets the halt's" {
  set_time_limit(120s)
  tab = open_summer(plain(4, at: :halt))
  tab.click("Steady the palace")
  expect tab.is_visible("Gertrude moves to rope 12.")
  for step in ["New summer", "Replay this summer"] { tab.click(step) }
  expect tab.is_visible("Week 1 of 12") and tab.is_disabled("Undo")
  expect row(tab, "agatha") == "NNNNLLLLLLRR" and row(tab, "gertrude") == "LLLLLLLLLLRR"
  tab.click("New summer")
  expect tab.is_disabled("Replay this summer")
  for step in ["Cancel", "Skip to departure"] { tab.click(step) }
  expect tab.texts(css("#roster-gertrude .muted")) == ["Rope 10"]
}

test "the best flight with each palace is remembered, even after a worse one" {
  tab = open_summer(keeper.well_kept(1, :pavilion))
  fly_south(tab)
  fly_past(tab, times: 3)
  tab.click("Change the ropes")
  tab.click("Stand Edith down")
  tab.click("Fly south")
  tab.click("Fly anyway")
  tab.reload()
  while tab.is_visible("Fly on") { fly_past(tab) }
  tab.click("Play another summer")
  expect tab.name_of(css("#choose-pavilion .crowns")) == "Your best: 3 crowns"
  expect tab.name_of(css("#choose-lodge .crowns")) == "Your best: 0 crowns"
}
