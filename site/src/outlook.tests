import test_tabs { BrowserTab, css }
import ./helpers { day, open_fresh, open_summer, plan_block }
import ./rules/fixtures { plain }

with test_tabs

fn advice_in(tab: BrowserTab) -> Text { tab.texts(css(".advice")).join("") }

test "the totals count only the geese who will fly, and all of the furniture to come" {
  // Untrained, the adults carry 82, 69, 82, 78, 69, 78, 100 and 71 lb, and a gosling 45 lb.
  tab = open_fresh()
  expect tab.texts(css(".totals b")) == ["629 lb", "840 lb"]
  plan_block(tab, "Nursery", day("digby", 1), day("digby", 4))
  expect tab.texts(css(".totals b")) == ["674 lb", "840 lb"]
}

test "the advice leads from a blank plan to one that's enough" {
  tab = open_fresh()
  expect advice_in(tab).starts_with("Pick an outing") and tab.count(css(".letter")) == 1
  plan_block(tab, "Laps", day("agatha", 1), day("horace", 12))
  expect tab.count(css(".letter")) == 0
  plan_block(tab, "Nursery", day("agatha", 1), day("horace", 3))
  expect advice_in(tab) == "Pip needs 1 more week with a parent in the nursery to fledge."
  tab.click("Plan week 4 for everyone")
  expect advice_in(tab).starts_with("Agatha will set out tired.")
  plan_block(tab, "Rest", day("agatha", 11), day("horace", 12))

  // Three weeks of laps take a veteran to 24%, 40% and 51%.
  expect advice_in(tab).starts_with("Gertrude will start week 4 overtired")
  plan_block(tab, "Paddle", day("gertrude", 3), day("gertrude", 10))
  expect advice_in(tab).starts_with("Barnaby will start week 9 overtired")
  tab.click("Plan week 8 for everyone")
  expect advice_in(tab).starts_with("That's enough")
}

test "good ropes are only said to hang well once the Queen's furniture has all come" {
  tab = open_summer(plain(6, at: :verdict))
  for step in ["Replay from June", "Ropes"] { tab.click(step) }
  for pounds in [105, 45] {
    expect advice_in(tab)
      == "This would hold, but the Queen has {pounds} lb of furniture still to move in."
    for _ in 0..4 { tab.click("Play this week") }
  }

  expect advice_in(tab)
    == "The palace hangs well, and in still air every goose would last. Expect two squalls."
  expect tab.is_visible(
    "“We cannot be expected to winter without Our bath.” The palace is 45 lb heavier."
  )
}
