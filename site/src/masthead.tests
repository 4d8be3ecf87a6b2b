import test_tabs { css, wait }
import ./helpers { day, open_fresh, plan_block, row }

with test_tabs

test "a week that has been played can't be planned again, or undone" {
  tab = open_fresh()
  tab.click(day("digby", 1))
  tab.click("Play this week")
  expect tab.texts(css(".date b")) == ["Week 2 of 12"] and tab.is_disabled("Undo")
  plan_block(tab, "Paddle", day("digby", 1), day("digby", 3))
  expect row(tab, "digby") == "LPPRRRRRRRRR"
  expect tab.is_disabled("Plan week 1 for everyone")
}

test "each week brings one more week of forecast" {
  tab = open_fresh()
  expect tab.count(css(".weather-unknown")) == 9
  tab.click("Play this week")
  expect tab.count(css(".weather-unknown")) == 8
  expect tab.texts(css(".date span")) == ["Breezy: practice builds 30% more strength"]
}

test "the Queen's piano is announced as July begins" {
  tab = open_fresh()
  for _ in 0..3 { tab.click("Play this week") }
  expect tab.count(css(".toast")) == 0
  tab.click("Play this week")
  expect tab.has_text(css(".toast"), "“We have taken up the piano.” The palace is 60 lb heavier.")
}

test "the sound stays off once it's turned off" {
  tab = open_fresh()
  tab.click("Turn sound off")
  tab.reload()
  tab.click("Turn sound on")
  expect tab.is_visible("Turn sound off")
}

test "at 1366 by 800, the Queen's toasts cover neither the advice nor the ropes" {
  tab = open_fresh()
  tab.resize(1366, 800)
  tab.click("Skip to departure")
  wait(1s)
  (advice, roof) = (tab.bounding_box(css(".advice")), tab.bounding_box(css(".ropes")))
  for number in 1..=2 {
    toast = tab.bounding_box(css(".toast:nth-child({number})"))
    expect toast.x + toast.width < advice.x and toast.y > roof.y + roof.height
  }
}
