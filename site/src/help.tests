import test_tabs { css }
import ./helpers { open_summer }
import ./rules/fixtures { plain }

with test_tabs

test "the handbook says when a move trades" {
  tab = open_summer(plain(1))
  tab.click("How to play")
  expect tab.has_text(
    css("dialog"),
    "fit in the ropes that were left, with its mate on either side",
  )
}

test "the handbook says when the palace can be steadied" {
  tab = open_summer(plain(4))
  tab.click("How to play")
  expect tab.has_text(css("dialog"), "While a corner is more than 6° low, “Steady the palace”")
}

test "the handbook names the landing places" {
  tab = open_summer(plain(1, at: :choice))
  tab.click("How to play")
  expect tab.has_text(css("dialog"), "Leagues 40, 60 and 85 are landing places.")
}
