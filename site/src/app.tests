import json
import test_tabs { BrowserTab, css, open_tab, wait }
import ./helpers { day, fly_past, log, open_fresh, open_saved, open_summer, plan_block, row }
import ./rules/fixtures { halted_without_wren, plain }
import ./rules/keeper
import ./rules/season { Residence }

with test_tabs

test "the page opens on the palace grounds" {
  tab = open_tab("/")
  wait(100ms)
  box = tab.bounding_box(css("canvas"))
  sky = tab.color_at(css("canvas"), 4.0, 4.0)
  lawn = tab.color_at(css("canvas"), 4.0, box.height - 4.0)
  expect sky.b > sky.g and lawn.g > lawn.b
}

test "a whole game, from a blank plan to the Queen's verdict" {
  set_time_limit(120s)
  tab = open_fresh()
  plan_block(tab, "Laps", day("agatha", 1), day("horace", 10))
  for mother in ["agatha", "clover", "edith"] {
    plan_block(tab, "Nursery", day(mother, 1), day(mother, 4))
  }

  for _ in 0..12 { tab.click("Play this week") }
  expect tab.is_visible("Departure day")
  tab.click("Fill empty ropes")
  expect tab.count(css(".vacant")) == 1
  tab.click("Fly south")
  tab.click("Fly anyway")
  tab.click("Faster")
  for leg in [7s, 4s] {
    wait(leg)
    tab.click("Fly on")
  }

  wait(4s)
  expect tab.count(css(".verdict")) == 1
}

test "README.md's first summer goes as it says, from a first visit" {
  set_time_limit(120s)
  tab = open_tab("/")
  tab.set_frame_rate(4)
  plan_block(tab, "Laps", day("agatha", 1), day("horace", 10))
  for mother in ["agatha", "clover", "edith"] {
    plan_block(tab, "Nursery", day(mother, 1), day(mother, 4))
  }

  for step in ["Skip to departure", "Fill empty ropes"] { tab.click(step) }
  expect tab.count(css(".vacant")) == 1
  while not tab.is_disabled("Steady the palace") { tab.click("Steady the palace") }
  tab.click("Fly south")
  if tab.is_visible("Fly anyway") { tab.click("Fly anyway") }
  expect log(tab) == ["0 The palace lifts off: 840 lb, hanging from 11 geese."]
  tab.click("Skip to the end")
  expect tab.value("League") == "40" and tab.is_visible("Fly on")
  while tab.is_visible("Fly on") { fly_past(tab) }
  expect tab.is_visible("Change the ropes") and tab.is_visible("Replay from June")
}

fn fits(tab: BrowserTab) -> Bool { not tab.overflows_horizontally(css("html")) }

test "every screen fits a small phone" {
  set_time_limit(120s)
  tab = open_summer(keeper.well_kept(1, :lodge))
  tab.resize(340, 700)
  expect fits(tab)
  tab.click("Outings")
  expect fits(tab)
  tab.click("Fly south")
  expect fits(tab)
  tab.click("Skip to the end")
  expect fits(tab)
  for step in ["Halt here", "Skip to the end", "Take off", "Skip to the end"] {
    tab.click(step)
    expect fits(tab)
  }

  fly_past(tab, times: 2)
  expect fits(tab)
}

test "on a phone, the ropes stay in view while the list of geese is scrolled" {
  tab = open_summer(keeper.well_kept(1, :lodge))
  tab.resize(390, 700)
  tab.scroll_by(css(".roster-head"), 0.0, 300.0)
  wait(1s)
  expect tab.bounding_box(css("h1")).y < 0.0 and tab.bounding_box(css("canvas")).y == 0.0
}

fn open_damaged(saved: Str) -> BrowserTab {
  honors = game.Honors { best: Map.of([2], n => (Residence.lodge, n)) }
  open_saved(saved, honors: json.encode(honors))
}

fn says_save_is_lost(tab: BrowserTab) -> Bool {
  tab.is_visible("The saved summer couldn't be read, so this is a new one.")
}

test "a damaged save gives a fresh summer, and the page says so" {
  tab = open_damaged(each(`{"seed":1,"residence":"lodge","passed":13}`, "null", ""))
  expect tab.is_visible("Week 1 of 12") and says_save_is_lost(tab)
}

test "a lost summer is reported on each visit until a new one is saved, and the crowns are kept" {
  tab = open_damaged("not a summer")
  expect tab.is_visible("Week 1 of 12") and says_save_is_lost(tab)
  tab.click("OK")
  tab.click("New summer")
  expect tab.name_of(css("#choose-lodge .crowns")) == "Your best: 2 crowns"
  tab.reload()
  wait(15s)
  expect says_save_is_lost(tab)

  cell = tab.bounding_box(day("digby", 1))
  tab.click(day("digby", 1))
  wait(1s)
  expect not says_save_is_lost(tab) and tab.bounding_box(day("digby", 1)) == cell
  tab.reload()
  expect not says_save_is_lost(tab) and row(tab, "digby") == "LRRRRRRRRRRR"
}

test "a lost summer is still reported if the new one couldn't be saved" {
  tab = open_damaged("not a summer")
  tab.set_storage_full(true)
  tab.click(day("digby", 1))
  tab.reload()
  expect says_save_is_lost(tab)
}

test "a first visit says nothing of a lost summer, and nor does a reload of it" {
  tab = open_tab("/")
  expect not says_save_is_lost(tab)
  tab.reload()
  expect not says_save_is_lost(tab)
}

test "the game goes on when nothing can be saved" {
  tab = open_fresh()
  tab.set_storage_full(true)
  tab.click(day("digby", 1))
  tab.click("Play this week")
  tab.click("Play this week")
  expect tab.is_visible("Week 3 of 12") and row(tab, "digby") == "LRRRRRRRRRRR"
}

test "nothing that's done at random breaks the page" {
  set_time_limit(120s)
  flown = plain(2, at: :verdict, residence: :pavilion)
  for summer in [plain(2), flown, halted_without_wren()] {
    tab = open_summer(summer)
    expect tab.run_random_steps(50) succeeds
    tab.close()
  }
}

// A tooltip on a button that's only an icon just names it, so it may be disabled.
fn tips_out_of_reach(tab: BrowserTab) -> Int {
  tab.count(css("[data-tip]:not(button, [tabindex='0']), [data-tip]:disabled:not(.icon)"))
}

test "on every screen, Tab reaches whatever has a tooltip" {
  tab = open_summer(keeper.well_kept(1, :lodge))
  skip = "Skip to the end"
  for step in [
    "Outings",
    "Ropes",
    "Fly south",
    skip,
    "Fly on",
    skip,
    "Fly on",
    skip,
    "Fly on",
    skip,
    "Replay from June",
  ] {
    tab.click(step)
    expect tab.count(css("[data-tip]")) > 0 and tips_out_of_reach(tab) == 0
  }
}
