import test_tabs { BrowserTab, css, wait }
import ./helpers {
  crew, crowns, fly_past, fly_south, give, halt, log, open_halted_at_85, open_saved, open_summer,
  rope, take_off,
}
import ./rules/fixtures { halted_without_wren, plain }
import ./rules/goose { Goose }
import ./rules/keeper

with test_tabs

fn offer(tab: BrowserTab) -> List<Text> { tab.texts(css(".date b, .offer b, .offer .squall")) }

fn best(tab: BrowserTab) -> Text {
  tab.click("New summer")
  name = tab.name_of(css("#choose-lodge .crowns"))
  tab.click("Cancel")
  name
}

test "summer 1 waits at each landing place, and flown on it has the log that it always had" {
  set_time_limit(120s)
  tab = open_summer(plain(1))
  fly_south(tab, anyway: true)
  squall = "A squall is ahead at league 68, on the Ivy corner."
  expect offer(tab) == ["League 40 of 100", "2 halts left", squall]
  expect tab.has_text(css(".offer"), "It costs the third crown, and the Queen will buy 40 lb")
  fly_past(tab)
  expect offer(tab) == ["League 60 of 100", "2 halts left", squall]
  fly_past(tab)
  expect offer(tab) == ["League 85 of 100", "2 halts left", "No squall is ahead."]
  fly_past(tab)
  expect tab.is_visible("Down after 87 leagues")
  expect log(tab) == [
    "0 The palace lifts off: 840 lb, hanging from 11 geese.",
    "1 The tea trolley slides toward the Ivy corner.",
    "18 Over the Great Forest.",
    "26 A squall leans on the Ivy corner.",
    "27 The piano slides toward the Ivy corner.",
    "27 The bath slides toward the Ivy corner.",
    "27 The grandfather clock slides toward the Ivy corner.",
    "28 The marble bust slides toward the Ivy corner.",
    "28 The throne slides toward the Ivy corner.",
    "40 Over the Gander Peaks.",
    "60 Over the Narrow Sea.",
    "61 Gertrude is spent, and lets go.",
    "68 A squall leans on the Ivy corner.",
    "79 Horace is spent, and lets go.",
    "81 Wren is spent, and lets go.",
    "84 Agatha is spent, and lets go.",
    "84 Barnaby follows Agatha.",
    "85 Over the orange groves.",
    "87 The bed slides toward the Clock corner.",
    "87 Fergus is spent, and lets go.",
    "87 Edith follows Fergus.",
  ]
}

test "neither playing, the slider nor a reload gets past an open choice" {
  set_time_limit(120s)
  tab = open_summer(plain(1, at: :choice))
  tab.type("League", "39")
  expect not tab.is_visible("Fly on")
  tab.click("Play")
  wait(2s)
  expect tab.value("League") == "40" and tab.is_visible("Fly on")
  tab.type("League", "70")
  expect tab.value("League") == "40" and tab.is_focused("League")
  tab.reload()
  expect tab.is_visible("Fly on") and log(tab).last() == "40 Over the Gander Peaks."
  expect tab.count(css(".verdict, .turn button")) == 0

  tab.click("Fly on")
  wait(1s)
  expect tab.value("League") is "41" | "42" and not tab.is_visible("Fly on")
}

test "the best crowns wait for the last choice" {
  tab = open_summer(plain(105, at: :choice))
  fly_past(tab, times: 2)
  expect best(tab) == "Your best: 0 crowns"
  fly_past(tab)
  expect crowns(tab) == 3 and best(tab) == "Your best: 3 crowns"
}

// Summer 105 after it had left, as the game saved it before there were halts.
fn old_save() -> Text {
  rest = `"laps",`.repeat(6) + `"rest","rest"]`
  (mother, other) = ("[" + `"nursery",`.repeat(4) + rest, "[" + `"laps",`.repeat(4) + rest)
  `{"seed":105,"residence":"lodge","passed":12,"plan":{"outings":[`
    + "{mother},{other},{other},".repeat(3)
    + "{other},{other}"
    + `]},"rigging":{"holders":["agatha","barnaby","pip","clover","digby","moss","edith",`
    + `"fergus","wren","gertrude","horace",null]},"has_left":true}`
}

test "a flight that was saved before there were halts has flown on everywhere" {
  tab = open_saved(old_save())
  expect crowns(tab) == 3 and not tab.is_visible("Fly on")
  tab.click("Change the ropes")
  fly_south(tab, anyway: true)
  expect tab.value("League") == "40" and tab.is_visible("Fly on")
}

fn tired(tab: BrowserTab, goose: Goose) -> Text { crew(tab, :tired)[Int(goose)] }
fn doing(tab: BrowserTab, goose: Goose) -> Text { crew(tab, :doing)[Int(goose)] }

// A goose's tiredness, rope and load at a halt.
fn roster(tab: BrowserTab, goose: Str) -> List<Text> {
  tab.texts(css("#roster-{goose} small, #roster-{goose} .muted, #roster-{goose} .pounds"))
}

test "summer 1 arrives with halts at 40 and 60, and is watched again without a question" {
  set_time_limit(120s)
  tab = open_summer(plain(1, at: :choice))
  expect (tired(tab, :gertrude), tired(tab, :horace)) == ("72%", "38%")
  halt(tab)
  expect roster(tab, "gertrude") == ["60% tired", "Rope 10", "104 of 90 lb"]
  expect roster(tab, "horace")[0] == "26% tired"
  expect tab.texts(css(".advice")) == [
    "The Ivy corner sags 7°, so the furniture will slide. It needs stronger geese. "
      + "Gertrude has too much to carry, and at this load would be spent by league 82.",
  ]
  expect tab.texts(css(".corners div:last-child > *")) == ["Ivy 257 lb", "7° low"]
  expect tab.is_visible("Its load, of the most that it can carry for the last 60 leagues")
  expect log(tab).last()
    == "40 The palace halts. The geese rest, and the Queen buys 40 lb of souvenirs."
  take_off(tab, anyway: true)
  expect log(tab).has("40 The palace lifts off: 880 lb, hanging from 11 geese.")
  for league in [1, 41] {
    expect log(tab).has("{league} The tea trolley slides toward the Ivy corner.")
  }

  expect offer(tab)[..2] == ["League 60 of 100", "1 halt left"]
  halt(tab)
  take_off(tab, anyway: true)
  whole = log(tab)
  expect whole.has("60 The palace lifts off: 920 lb, hanging from 11 geese.")
  expect whole.has("86 Gertrude is spent, and lets go.") and crowns(tab) == 1
  expect tab.has_text(css(".verdict p"), "How wise to stop for souvenirs.")

  tab.click("Watch again")
  tab.click("Faster")
  wait(20s)
  expect log(tab) == whole and crowns(tab) == 1
}

test "the geese that let go catch up at a halt, and can take ropes again" {
  set_time_limit(120s)
  tab = open_halted_at_85(1)
  for (goose, percent) in [
    ("agatha", 86), ("barnaby", 59), ("wren", 72), ("gertrude", 83), ("horace", 67),
  ] {
    expect roster(tab, goose)[..2] == ["{percent}% tired", "No rope"]
  }

  for (goose, number) in [("Agatha", 1), ("Wren", 9), ("Gertrude", 10), ("Horace", 11)] {
    give(tab, goose, number)
  }

  expect roster(tab, "barnaby")[1] == "Rope 2"
  expect roster(tab, "gertrude")[2] == "104 of 136 lb" and roster(tab, "digby")[2] == "84 of 274 lb"
  take_off(tab, anyway: true)
  expect crowns(tab) == 1 and tired(tab, :agatha) == "96%" and doing(tab, :agatha) == "On rope 1"
  expect Goose.all.all(goose => doing(tab, goose).starts_with("On rope"))
  for (league, told) in [(70, "Spent at 61"), (85, "Spent at 61"), (90, "On rope 10")] {
    tab.type("League", "{league}")
    expect doing(tab, :gertrude) == told
  }
}

test "with too little strength on the ropes, the flight ends at its halt" {
  tab = open_halted_at_85(1)
  tab.click("Stand Pip down")
  take_off(tab, anyway: true)
  expect tab.texts(css(".verdict h2, .verdict p"))
    == ["Down after 85 leagues", "“We stopped for souvenirs, Keeper. We had not meant to stay.”"]
  expect crowns(tab) == 0 and log(tab).count(entry => entry.contains("lifts off")) == 1
  expect log(tab).last() == "85 With 5 geese on the ropes, the palace doesn't budge."
  expect tired(tab, :gertrude) == "83%" and doing(tab, :gertrude) == "Riding indoors"
}

test "a halted flight that's wound back is shown in the air, with no ropes to give out" {
  tab = open_summer(plain(5, at: :choice))
  halt(tab)
  tab.type("League", "20")
  expect tab.texts(css(".date span")) == ["Over the Great Forest"]
  expect tab.name_of(css("canvas")) == "The palace in flight" and tab.is_visible(css(".crew"))
  expect tab.count(css(".roster, .rope")) == 0 and not tab.is_visible("Take off")
  tab.click("Skip to the end")
  expect tab.is_visible("Halted at league 40") and tab.is_visible("Take off")
  expect tab.count(css(".roster")) == 1 and tab.count(css(".rope")) == 12
}

test "a halt outlasts a reload, and is forgotten when the flight is tried again" {
  set_time_limit(120s)
  tab = open_summer(plain(12, at: :choice))
  fly_past(tab)
  halt(tab)
  expect tab.is_visible("A squall is ahead at league 70, on the Ivy corner.")
  expect tab.texts(css(".corners dd"))[3] == "5° low"
  give(tab, "Pip", 12)
  expect tab.texts(css(".corners dd"))[3] == "level"
  tab.reload()
  expect tab.is_visible("Halted at league 60")
  expect roster(tab, "pip")[1] == "Rope 12" and roster(tab, "horace")[0] == "68% tired"
  take_off(tab)
  fly_past(tab)
  expect crowns(tab) == 2 and not log(tab).any(entry => entry.contains("slides"))

  if each(true, false) {
    tab.click("Change the ropes")
  } else {
    for step in ["Replay from June", "Skip to departure"] { tab.click(step) }
  }

  expect roster(tab, "pip")[0] == "Rope 3"
  fly_south(tab, anyway: true)
  expect offer(tab)[..2] == ["League 40 of 100", "2 halts left"]
}

test "a halt forfeits the third crown, and the best waits for the take-off" {
  set_time_limit(120s)
  tab = open_halted_at_85(105)
  expect best(tab) == "Your best: 0 crowns"
  take_off(tab)
  expect crowns(tab) == 2 and best(tab) == "Your best: 2 crowns"
  expect tab.has_text(css(".verdict li:not(.won)"), "All eleven geese flew nonstop")
  expect tab.has_text(css(".verdict p"), "Not a drop spilled, and such charming souvenirs.")
  tab.click("Change the ropes")
  fly_south(tab, anyway: true)
  fly_past(tab, times: 3)
  expect crowns(tab) == 3 and best(tab) == "Your best: 3 crowns"
}

test "at a halt, filling the ropes finds one for Horace and leaves a nestling indoors" {
  tab = open_summer(halted_without_wren())
  expect tab.texts(css(".advice")) == [
    "Horace has no rope. Clover has too much to carry, and at this load would be spent by league 73.",
  ]
  tab.click("Fill empty ropes")
  expect tab.count(css(".vacant")) == 2 and roster(tab, "horace")[1] != "No rope"
  expect tab.is_disabled("Fill empty ropes") and tab.is_disabled("Pick up Wren")
}

test "steadying the palace at a halt changes the ropes from there on, and no earlier" {
  set_time_limit(120s)
  tab = open_summer(plain(4, at: :choice))
  halt(tab)
  expect tab.texts(css(".corners dd"))[0] == "8° low"
  tab.click("Steady the palace")
  expect tab.is_visible("Gertrude moves to rope 12.")
  expect roster(tab, "gertrude")[1..] == ["Rope 12", "71 of 93 lb"]
  expect tab.texts(css(".corners dd")) == ["1° low", "2° high", "level", "1° low"]
  take_off(tab)
  fly_past(tab, times: 2)
  expect tab.is_visible("The palace has arrived") and crowns(tab) == 1
  tab.type("League", "20")
  expect doing(tab, :gertrude) == "On rope 10"
  for step in ["Skip to the end", "Change the ropes"] { tab.click(step) }
  expect roster(tab, "gertrude")[0] == "Rope 10"
}

test "Undo takes back only this halt's moves" {
  set_time_limit(120s)
  tab = open_summer(plain(1))
  give(tab, "Horace", 12)
  give(tab, "Horace", 11)
  fly_south(tab, anyway: true)
  for (from, to) in [(3, 6), (6, 3)] {
    halt(tab)
    expect tab.is_disabled("Undo")
    give(tab, "Pip", to)
    for _ in 0..2 { tab.press("ctrl+z") }
    expect roster(tab, "pip")[1] == "Rope {from}" and tab.is_disabled("Undo")
    tab.click("Redo")
    take_off(tab, anyway: true)
    tab.press("ctrl+z")
    expect doing(tab, :pip) == "On rope {to}"
  }
}

test "a halt is made by keyboard, and the focus follows the flight" {
  set_time_limit(120s)
  tab = open_summer(keeper.well_kept(1, :lodge))
  tab.press_in("Fly south", "enter")
  tab.press_in("Skip to the end", "enter")
  tab.press("tab")
  expect tab.is_focused("Halt here")
  tab.press("enter")
  expect tab.is_focused(css("#play")) and tab.name_of(css("canvas")) == "The palace in flight"
  wait(4s)
  expect tab.is_focused(css("h2")) and tab.name_of(css("canvas")) == "The palace from above"
  tab.press_in("Pick up Pip", "enter")
  tab.press_in(rope(1), "enter")
  expect roster(tab, "pip")[1] == "Rope 1"
  tab.press("ctrl+z")
  tab.press_in("Take off", "enter")
  expect tab.is_focused(css("#play"))
}

test "on a small phone, the choice comes into view when the flight reaches it" {
  tab = open_summer(keeper.well_kept(1, :lodge))
  tab.resize(340, 600)
  fly_south(tab)
  wait(1s)
  button = tab.bounding_box("Halt here")
  expect 0.0 <= button.y and button.y + button.height <= 600.0
}
