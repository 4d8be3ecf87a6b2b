import test_tabs { css }
import ./helpers { day, open_fresh, row }

with test_tabs

test "the keys that the handbook lists pick an outing, undo and redo" {
  tab = open_fresh()
  tab.click("How to play")
  expect tab.has_text(css("dialog"), "Plan with Haul")
  tab.press("escape")
  tab.press("4")
  tab.click(day("digby", 2))
  expect row(tab, "digby") == "RHRRRRRRRRRR"
  tab.press("ctrl+z")
  expect row(tab, "digby") == "RRRRRRRRRRRR"
  tab.press("ctrl+shift+z")
  expect row(tab, "digby") == "RHRRRRRRRRRR"
}

test "on departure day the outings' buttons are disabled, and so are their keys" {
  tab = open_fresh()
  for _ in 0..11 { tab.click("Play this week") }
  expect tab.count(css(".brushes :disabled")) == 0
  tab.click("Play this week")
  tab.click("Outings")
  tab.press("4")
  expect tab.count(css(".brushes :disabled")) == 5
  expect tab.texts(css(".brushes [aria-pressed=true]")) == ["Laps"]
}
