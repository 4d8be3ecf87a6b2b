import test_tabs { BoundingBox, BrowserTab, css, wait }
import ./helpers { fly_past, log, open_summer }
import ./rules/fixtures { Milestone, plain }
import ./rules/keeper

with test_tabs

fn league(tab: BrowserTab) -> Int { tab.value("League").to_int() else panic("not a league") }

test "the flight plays, pauses, hurries and winds back" {
  tab = open_summer(keeper.well_kept(1, :lodge))
  tab.click("Fly south")
  wait(5s)
  tab.click("Pause")

  // That's 12 leagues' worth of time, of which lifting off takes 4.
  paused_at = league(tab)
  expect 7 <= paused_at <= 8
  wait(2s)
  expect league(tab) == paused_at
  tab.click("Faster")
  tab.click("Play")
  wait(3s)
  expect 19 <= league(tab) - paused_at <= 22

  tab.click("Skip to the end")
  fly_past(tab, times: 2)
  tab.type("League", "61")
  expect tab.texts(css(".date > *")) == ["League 61 of 100", "Over the Narrow Sea"]
  expect tab.texts(css(".logbook li:not(.bad)")) == [
    "0 The palace lifts off: 840 lb, hanging from 11 geese.",
    "18 Over the Great Forest.",
    "40 Over the Gander Peaks.",
    "60 Over the Narrow Sea.",
  ]
}

test "a reload in the middle of a flight shows its next choice, or else its end" {
  tab = open_summer(keeper.well_kept(1, :lodge))
  tab.click("Fly south")
  wait(1s)
  tab.reload()
  expect league(tab) == 40
  fly_past(tab, times: 2)
  tab.click("Fly on")
  wait(1s)
  tab.reload()
  expect league(tab) == 100
  tab.click("Watch again")
  expect league(tab) == 0
}

test "in summer 1, the globe never moves and isn't said to, and the bed is logged when it does" {
  tab = open_summer(plain(1, at: :verdict))
  slides = log(tab).filter(entry => entry.contains("slides"))
  expect tab.is_visible("Down after 87 leagues")
  expect slides.size == 7 and not slides.any(entry => entry.contains("globe"))
  expect slides.filter(entry => entry.contains("The bed"))
    == ["87 The bed slides toward the Clock corner."]
}

test "the landing places are marked along the slider" {
  tab = open_summer(plain(1, at: :verdict))
  expect tab.texts(css(".places span")) == ["40", "60", "85"]
  slider = tab.bounding_box("League")
  for league in [40, 60, 85] {
    mark = tab.bounding_box(css(".places span", text: "{league}"))
    expect ((mark.x - slider.x) / slider.width * 100.0 - F64(league)).abs() < 2.0
  }
}

test "at 1366 by 800, the log's newest line is in the window, and its top is clear of the flags" {
  tab = open_summer(plain(1, at: :verdict))
  tab.resize(1366, 800)
  tab.type("League", "50")
  wait(1s)
  (sheet, log) = (tab.bounding_box(css(".logbook")), tab.bounding_box(css(".logbook ol")))
  newest = tab.bounding_box(css(".logbook li:last-child"))
  flag = tab.bounding_box(css(".places span", text: "40"))
  expect tab.bounding_box(css("h1")).y > 0.0 and sheet.y + sheet.height <= 800.0
  expect log.y <= newest.y and newest.y + newest.height <= log.y + log.height + 1.0
  expect log.y - (flag.y + flag.height) >= 8.0
}

fn foot(box: BoundingBox) -> F64 { box.y + box.height }

// What of the picture, the slider and the log's newest four lines can't be seen in the window.
fn out_of_sight(tab: BrowserTab, window_height: Int) -> List<Text> {
  var hidden = List<Text>()
  if tab.bounding_box(css(".masthead")).y != 0.0 { hidden.push("the top of the page") }
  for part in [css("canvas"), css(".route")] {
    if foot(tab.bounding_box(part)) > F64(window_height) { hidden.push(part) }
  }

  log = tab.bounding_box(css(".logbook ol"))
  lines = tab.bounding_boxes(css(".logbook li"))
  for i in max(0, lines.size - 4)..lines.size {
    is_in_log = log.y - 1.0 < lines[i].y and foot(lines[i]) < foot(log) + 1.0
    if not is_in_log or foot(lines[i]) > F64(window_height) { hidden.push("line {i + 1}") }
  }

  hidden
}

test "on a laptop, the picture, the slider and the log's newest four lines are in the window" {
  set_time_limit(120s)
  (width, height) = each((1366, 650), (1536, 730), (1280, 600), (1024, 600))
  tab = open_summer(plain(4))
  tab.resize(width, height)
  for step in ["Fly south", "Fly anyway"] { tab.click(step) }
  tab.type("League", "30")
  expect out_of_sight(tab, height) == []
  tab.click("Skip to the end")
  expect tab.is_visible("Fly on") and out_of_sight(tab, height) == []
  fly_past(tab, times: 2)
  expect tab.is_visible("Down after 82 leagues") and out_of_sight(tab, height) == []
  tab.resize(1366, 800)
  expect tab.bounding_box(css("canvas")).width.round() == 786.0
}

test "the picture and the log have the size that suits each window" {
  set_time_limit(120s)
  tab = open_summer(plain(4, at: :choice))
  tab.type("League", "30")
  for (width, height, picture_width, log_height) in [
    (1024, 600, 547.0, 80.0),
    (1024, 650, 581.0, 100.0),
    (1366, 650, 617.0, 80.0),
    (1366, 849, 786.0, 80.0),
    (1366, 850, 786.0, 120.0),
    (1366, 500, 547.0, 80.0),
    (1020, 650, 720.0, 120.0),
  ] {
    tab.resize(width, height)
    expect tab.bounding_box(css("canvas")).width.round() == picture_width
    expect tab.bounding_box(css(".logbook ol")).height.round() == log_height
  }
}

test "from 1024 by 600 up, a flight is all in sight, and its picture shrinks only if it must" {
  set_time_limit(120s)

  // Summer 1's log at the halt ends with the longest line of all.
  summer = plain(1, at: each(Milestone.choice, Milestone.halt, Milestone.verdict))

  // Buttons are taller on a touch screen.
  tab = open_summer(summer, by_touch: each(false, true))
  for width in [1024, 1240, 1366, 2560] {
    tab.resize(width, 1200)
    (full, controls) = (tab.bounding_box(css("canvas")), tab.bounding_box("Faster"))
    expect full.width.round() == (F64(min(width, 1400) - 56) * 0.6).round()
    expect tab.bounding_box(css(".logbook ol")).height == 120.0

    // The masthead, four lines and the margins need no more than 181 pixels.
    enough = (full.height + controls.height + 181.0).ceil().to_int() else panic("not a height")
    for height in [600, enough - 1, enough, enough + 30] {
      tab.resize(width, height)
      wait(250ms)
      picture = tab.bounding_box(css("canvas"))
      expect out_of_sight(tab, height) == []
      expect (picture.width * 640.0 / 900.0 - picture.height).abs() < 1.0
      if height >= enough { expect picture.width == full.width }
    }
  }
}
