// The question that "Fly south" and "Take off" ask, and what a late answer to it does.
import json
import test_tabs { BrowserTab, css, open_tab, wait }
import ./helpers {
  crowns, fly_past, give, halt, log, open_fresh, open_halted_at_85, open_summer, take_off,
}
import ./rules/fixtures { Milestone, plain, taken_to, weeks_of }
import ./rules/goose { Goose }
import ./rules/keeper
import ./rules/summer { Summer }

with test_tabs

test "a keeper is warned of a fault, and may stay or go" {
  tab = open_fresh()
  tab.click("Skip to departure")
  tab.click("Fly south")
  expect tab.has_text(css("dialog"), "No goose that can fly has a rope yet.")
  tab.click("Not yet")
  expect tab.is_visible("Departure day")
  tab.click("Fly south")
  tab.click("Fly anyway")
  wait(6s)
  expect log(tab) == ["0 With 0 geese on the ropes, the palace doesn't budge."]
  expect tab.is_visible("Watch again")
}

test "on the lawn, the advice and the question say first that the geese can't lift the palace" {
  tab = open_summer(plain(2))
  for goose in ["Agatha", "Clover"] { tab.click("Stand {goose} down") }
  expect tab.texts(css(".advice")) == ["Agatha has no rope."]
  tab.click("Stand Edith down")
  warning = "These geese can't even lift the palace off the lawn. Agatha has no rope."
  expect tab.texts(css(".advice")) == [warning]
  tab.click("Fly south")
  expect tab.texts(css("dialog p")) == [warning]
  for step in ["Fly anyway", "Skip to the end"] { tab.click(step) }
  expect tab.is_visible("Still on the lawn")
}

const cannot_lift = "These geese can't lift the palace, so the flight would end here."

test "at a halt, the advice and the question say first that the geese can't lift the palace" {
  tab = open_halted_at_85(2)
  expect tab.texts(css(".advice")) == ["{cannot_lift} Agatha has no rope."]
  tab.click("Take off")
  expect tab.texts(css("dialog p")) == ["{cannot_lift} Agatha has no rope."]
  tab.click("Not yet")
  give(tab, "Pip", 1)
  expect tab.texts(css(".advice")) == [
    "Agatha has no rope. Pip has too much to carry, and at this load would be spent by league 91.",
  ]
}

test "a corner that's at risk on the lawn isn't at a halt, if the squall ahead is on another" {
  set_time_limit(120s)
  tab = open_summer(plain(5))
  warning = "The Clock corner sags 5°. That holds in still air, but a squall could tip it."
  expect tab.texts(css(".advice")) == [warning]
  tab.click("Fly south")
  expect tab.texts(css("dialog p")) == [warning]
  for step in ["Fly anyway", "Skip to the end"] { tab.click(step) }
  halt(tab)
  expect tab.texts(css(".date span")) == ["Beside the Gander Peaks"]
  expect tab.texts(css(".advice"))
    == ["The palace hangs well, and in still air every goose would last."]
  tab.click("Take off")
  expect tab.count(css("dialog")) == 0
  tab.click("Skip to the end")
  fly_past(tab, times: 2)
  expect tab.is_visible("The palace has arrived") and crowns(tab) == 2
}

test "a late “Fly anyway” doesn't send off a summer that another tab has begun since" {
  first = open_summer(plain(4))
  second = open_tab("/")
  first.click("Fly south")
  for step in [Text("New summer"), css("#choose-folly"), "Skip to departure"] { second.click(step) }
  first.click("Fly anyway")
  for tab in [first, second] {
    expect tab.is_visible("Departure day") and tab.count(css(".vacant")) == 12
  }
}

test "a take-off that's confirmed late doesn't leave a halt that another tab has made since" {
  set_time_limit(120s)
  first = open_summer(plain(1, at: :choice))
  halt(first)
  first.click("Take off")
  second = open_tab("/")
  second.set_frame_rate(4)
  take_off(second, anyway: true)
  halt(second)
  first.click("Take off anyway")
  expect first.is_visible("Halted at league 60") and second.is_visible("Halted at league 60")
}

test "a take-off that's confirmed late doesn't leave with ropes that another tab has changed" {
  set_time_limit(120s)
  first = open_summer(plain(1, at: :choice))
  halt(first)
  first.click("Take off")
  expect first.has_text(css("dialog"), "The Ivy corner sags 7°")
  second = open_tab("/")
  second.set_frame_rate(4)
  for goose in ["Agatha", "Clover", "Edith"] { second.click("Stand {goose} down") }
  first.click("Take off anyway")
  expect first.is_visible("Halted at league 40") and second.is_visible("Halted at league 40")
  first.click("Take off")
  expect first.texts(css("dialog p")) == ["{cannot_lift} Agatha has no rope."]
}

type Change = ropes | plan | flock | palace | flown

// Summer 1 with one thing changed. Unless it has been flown, it's still about to go.
fn changed(at: Milestone, change: Change) -> Summer {
  var summer = plain(
    if change == :flock { 4 } else { 1 },
    residence: if change == :palace { :pavilion } else { :lodge },
  )
  if change == :flown { return taken_to(summer, :verdict) }
  if change == :plan {
    summer.return_to_june()
    summer.paint(weeks_of(:horace, 0, 0), :rest)
    for _ in 0..12 { summer.pass_week() }
  }

  summer = taken_to(summer, at)
  if change == :ropes { summer.stand_down(:pip) }
  summer
}

// A tab that has been asleep may not have heard.
fn save_elsewhere(tab: BrowserTab, summer: Summer, is_heard: Bool = true) {
  tab.store(:local, "summer", json.encode(summer), is_heard: is_heard)
}

fn saved(tab: BrowserTab) -> Summer? { json.try_decode<Summer>(try tab.stored(:local, "summer")) }

test "an answer counts only if the saved summer is just as it was when the question was asked" {
  set_time_limit(120s)
  (at, is_heard) = (each(Milestone.lawn, Milestone.halt), each(true, false))
  (go, anyway) = if at == :halt {
    ("Take off", "Take off anyway")
  } else {
    ("Fly south", "Fly anyway")
  }

  asked = plain(1, at: at)
  tab = open_summer(asked)
  for change in Change.all {
    tab.click(go)
    save_elsewhere(tab, changed(at, change), is_heard: is_heard)
    tab.click(anyway)
    expect saved(tab) == changed(at, change) and tab.stored(:local, "honors") is none
    save_elsewhere(tab, asked)
  }

  // A change that has been taken back is no change.
  tab.click(go)
  save_elsewhere(tab, changed(at, :ropes))
  save_elsewhere(tab, asked)
  tab.click(anyway)
  expect saved(tab) != asked and tab.is_visible("Pause")
}

test "a press that has nothing to ask doesn't send off a summer that it hasn't seen" {
  var summer = keeper.well_kept(1, :lodge)
  tab = open_summer(summer)
  for goose in [Goose.agatha, :clover, :edith] { summer.stand_down(goose) }
  save_elsewhere(tab, summer, is_heard: false)
  tab.click("Fly south")
  expect saved(tab) == summer
  tab.click("Fly south")
  expect tab.has_text(css("dialog"), "These geese can't even lift the palace off the lawn.")
}

test "an answer counts when nothing can be saved" {
  tab = open_summer(plain(1))
  tab.set_storage_full(true)
  for step in ["Stand Pip down", "Fly south", "Fly anyway"] { tab.click(step) }
  expect log(tab) == ["0 The palace lifts off: 840 lb, hanging from 10 geese."]
}
