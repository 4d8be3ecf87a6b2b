import json
import test_tabs { BrowserTab, css, open_tab, wait }
import ./helpers { day, log, open_fresh, open_summer, plan_block, row }
import ./rules/fixtures { Milestone, plain, taken_to, weeks_of }
import ./rules/goose { Goose }
import ./rules/keeper
import ./rules/summer { Summer }

with test_tabs

test "a week that has been played can't be planned again, or undone" {
  tab = open_fresh()
  tab.click(day("digby", 1))
  tab.click("Play this week")
  expect tab.texts(css(".date b")) == ["Week 2 of 12"] and tab.is_disabled("Undo")
  plan_block(tab, "Paddle", day("digby", 1), day("digby", 3))
  expect row(tab, "digby") == "LPPRRRRRRRRR"
  expect tab.is_disabled("Plan week 1 for everyone")
}

test "each week brings one more week of forecast" {
  tab = open_fresh()
  expect tab.count(css(".weather-unknown")) == 9
  tab.click("Play this week")
  expect tab.count(css(".weather-unknown")) == 8
  expect tab.texts(css(".date span")) == ["Breezy: practice builds 30% more strength"]
}

test "the Queen's piano is announced as July begins" {
  tab = open_fresh()
  for _ in 0..3 { tab.click("Play this week") }
  expect tab.count(css(".toast")) == 0
  tab.click("Play this week")
  expect tab.has_text(css(".toast"), "“We have taken up the piano.” The palace is 60 lb heavier.")
}

test "the sound stays off once it's turned off" {
  tab = open_fresh()
  tab.click("Turn sound off")
  tab.reload()
  tab.click("Turn sound on")
  expect tab.is_visible("Turn sound off")
}

test "at 1366 by 800, the Queen's toasts cover neither the advice nor the ropes" {
  tab = open_fresh()
  tab.resize(1366, 800)
  tab.click("Skip to departure")
  wait(1s)
  (advice, roof) = (tab.bounding_box(css(".advice")), tab.bounding_box(css(".ropes")))
  for number in 1..=2 {
    toast = tab.bounding_box(css(".toast:nth-child({number})"))
    expect toast.x + toast.width < advice.x and toast.y > roof.y + roof.height
  }
}

test "a late “Fly anyway” doesn't send off a summer that another tab has begun since" {
  first = open_summer(plain(4))
  second = open_tab("/")
  first.click("Fly south")
  for step in [Text("New summer"), css("#choose-folly"), "Skip to departure"] { second.click(step) }
  first.click("Fly anyway")
  for tab in [first, second] {
    expect tab.is_visible("Departure day") and tab.count(css(".vacant")) == 12
  }
}

type Change = ropes | plan | flock | palace | flown

// Summer 1 with one thing changed. Unless it has been flown, it's still about to go.
fn changed(at: Milestone, change: Change) -> Summer {
  var summer = plain(
    if change == :flock { 4 } else { 1 },
    residence: if change == :palace { :pavilion } else { :lodge },
  )
  if change == :flown { return taken_to(summer, :verdict) }
  if change == :plan {
    summer.return_to_june()
    summer.paint(weeks_of(:horace, 0, 0), :rest)
    for _ in 0..12 { summer.pass_week() }
  }

  summer = taken_to(summer, at)
  if change == :ropes { summer.stand_down(:pip) }
  summer
}

// A tab that has been asleep may not have heard.
fn save_elsewhere(tab: BrowserTab, summer: Summer, is_heard: Bool = true) {
  tab.store(:local, "summer", json.encode(summer), is_heard: is_heard)
}

fn saved(tab: BrowserTab) -> Summer? { json.try_decode<Summer>(try tab.stored(:local, "summer")) }

test "an answer counts only if the saved summer is just as it was when the question was asked" {
  set_time_limit(120s)
  (at, is_heard) = (each(Milestone.lawn, Milestone.halt), each(true, false))
  (go, anyway) = if at == :halt {
    ("Take off", "Take off anyway")
  } else {
    ("Fly south", "Fly anyway")
  }

  asked = plain(1, at: at)
  tab = open_summer(asked)
  for change in Change.all {
    tab.click(go)
    save_elsewhere(tab, changed(at, change), is_heard: is_heard)
    tab.click(anyway)
    expect saved(tab) == changed(at, change) and tab.stored(:local, "honors") is none
    save_elsewhere(tab, asked)
  }

  // A change that has been taken back is no change.
  tab.click(go)
  save_elsewhere(tab, changed(at, :ropes))
  save_elsewhere(tab, asked)
  tab.click(anyway)
  expect saved(tab) != asked and tab.is_visible("Pause")
}

test "a press that has nothing to ask doesn't send off a summer that it hasn't seen" {
  var summer = keeper.well_kept(1, :lodge)
  tab = open_summer(summer)
  for goose in [Goose.agatha, :clover, :edith] { summer.stand_down(goose) }
  save_elsewhere(tab, summer, is_heard: false)
  tab.click("Fly south")
  expect saved(tab) == summer
  tab.click("Fly south")
  expect tab.has_text(css("dialog"), "These geese can't even lift the palace off the lawn.")
}

test "an answer counts when nothing can be saved" {
  tab = open_summer(plain(1))
  tab.set_storage_full(true)
  for step in ["Stand Pip down", "Fly south", "Fly anyway"] { tab.click(step) }
  expect log(tab) == ["0 The palace lifts off: 840 lb, hanging from 10 geese."]
}
