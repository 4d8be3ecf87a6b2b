import test_tabs { BrowserTab, css, open_blank_tab, wait }
import ./helpers { fly_past, open_summer }
import ./rules/keeper

with test_tabs

// Sends a summer south, as far as its first choice.
fn open_at_40(seed: u32) -> BrowserTab {
  var summer = keeper.plainly_kept(seed, :lodge)
  summer.leave()
  open_summer(summer)
}

fn log(tab: BrowserTab) -> List<Text> { tab.texts(css(".logbook li")) }
fn offer(tab: BrowserTab) -> List<Text> { tab.texts(css(".date b, .offer b, .offer .squall")) }
fn crowns(tab: BrowserTab) -> Int { tab.count(css(".verdict .won")) }

fn best(tab: BrowserTab) -> Text {
  tab.click("New summer")
  name = tab.name_of(css("#choose-lodge .crowns"))
  tab.click("Cancel")
  name
}

test "summer 1 waits at each landing place, and flown on it has the log that it always had" {
  set_time_limit(120s)
  tab = open_summer(keeper.plainly_kept(1, :lodge))
  for step in ["Fly south", "Fly anyway", "Skip to the end"] { tab.click(step) }
  squall = "A squall is ahead at league 68, on the Ivy corner."
  expect offer(tab) == ["League 40 of 100", "2 halts left", squall]
  expect tab.has_text(css(".offer"), "It costs the third crown, and the Queen will buy 40 lb")
  fly_past(tab)
  expect offer(tab) == ["League 60 of 100", "2 halts left", squall]
  fly_past(tab)
  expect offer(tab) == ["League 85 of 100", "2 halts left", "No squall is ahead."]
  fly_past(tab)
  expect tab.is_visible("Down after 87 leagues")
  expect log(tab) == [
    "0 The palace lifts off: 840 lb, hanging from 11 geese.",
    "1 The tea trolley slides toward the Ivy corner.",
    "18 Over the Great Forest.",
    "26 A squall leans on the Ivy corner.",
    "27 The piano slides toward the Ivy corner.",
    "27 The bath slides toward the Ivy corner.",
    "27 The grandfather clock slides toward the Ivy corner.",
    "28 The marble bust slides toward the Ivy corner.",
    "28 The throne slides toward the Ivy corner.",
    "40 Over the Gander Peaks.",
    "60 Over the Narrow Sea.",
    "61 Gertrude is spent, and lets go.",
    "68 A squall leans on the Ivy corner.",
    "79 Horace is spent, and lets go.",
    "81 Wren is spent, and lets go.",
    "84 Agatha is spent, and lets go.",
    "84 Barnaby follows Agatha.",
    "85 Over the orange groves.",
    "87 The bed slides toward the Clock corner.",
    "87 Fergus is spent, and lets go.",
    "87 Edith follows Fergus.",
  ]
}

test "neither playing, the slider nor a reload gets past an open choice" {
  set_time_limit(120s)
  tab = open_at_40(1)
  tab.type("League", "39")
  expect not tab.is_visible("Fly on")
  tab.click("Play")
  wait(2s)
  expect tab.value("League") == "40" and tab.is_visible("Fly on")
  tab.type("League", "70")
  expect tab.value("League") == "40" and tab.is_focused("League")
  tab.reload()
  expect tab.is_visible("Fly on") and log(tab).last() == "40 Over the Gander Peaks."
  expect tab.count(css(".verdict, .turn button")) == 0

  tab.click("Fly on")
  wait(1s)
  expect tab.value("League") is "41" | "42" and not tab.is_visible("Fly on")
}

test "the best crowns wait for the last choice" {
  tab = open_at_40(105)
  fly_past(tab, times: 2)
  expect best(tab) == "Your best: 0 crowns"
  fly_past(tab)
  expect crowns(tab) == 3 and best(tab) == "Your best: 3 crowns"
}

// Summer 105 after it had left, as the game saved it before there were halts.
fn old_save() -> Text {
  rest = `"laps",`.repeat(6) + `"rest","rest"]`
  (mother, other) = ("[" + `"nursery",`.repeat(4) + rest, "[" + `"laps",`.repeat(4) + rest)
  `{"seed":105,"residence":"lodge","passed":12,"plan":{"outings":[`
    + "{mother},{other},{other},".repeat(3)
    + "{other},{other}"
    + `]},"rigging":{"holders":["agatha","barnaby","pip","clover","digby","moss","edith",`
    + `"fergus","wren","gertrude","horace",null]},"has_left":true}`
}

test "a flight that was saved before there were halts has flown on everywhere" {
  tab = open_blank_tab()
  tab.store(:local, "summer", old_save())
  tab.set_frame_rate(4)
  tab.visit("/")
  expect crowns(tab) == 3 and not tab.is_visible("Fly on")
  for step in ["Change the ropes", "Fly south", "Fly anyway", "Skip to the end"] { tab.click(step) }
  expect tab.value("League") == "40" and tab.is_visible("Fly on")
}
