import test_tabs { css }
import ./helpers { day, open_fresh, row }

with test_tabs

test "the keys that the handbook lists pick an outing, undo and redo" {
  tab = open_fresh()
  tab.click("How to play")
  expect tab.has_text(css("dialog"), "Plan with Haul")
  tab.press("escape")
  tab.press("4")
  tab.click(day("digby", 2))
  expect row(tab, "digby") == "RHRRRRRRRRRR"
  tab.press("ctrl+z")
  expect row(tab, "digby") == "RRRRRRRRRRRR"
  tab.press("ctrl+shift+z")
  expect row(tab, "digby") == "RHRRRRRRRRRR"
}
