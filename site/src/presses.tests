import test_tabs { BrowserTab, css, wait }
import ./helpers { day, drag_out, open_fresh, open_summer, row }
import ./rules/fixtures { plain }
import ./rules/summer { Summer }

with test_tabs

test "a double click that closes a dialog plans nothing in the calendar behind it" {
  tab = open_fresh()
  tab.click("New summer")
  tab.double_click("Cancel")
  expect tab.count(css("dialog")) == 0 and tab.count(css(".day.outing-laps")) == 0
}

fn press_at(tab: BrowserTab, target: Str, x: F64, y: F64, with_finger: Bool) {
  box = tab.bounding_box(target)
  if with_finger {
    tab.finger_down(target, x - box.x, y - box.y)
    tab.finger_up()
  } else {
    tab.point_at(target, x - box.x, y - box.y)
    tab.pointer_down()
    tab.pointer_up()
  }
}

// Presses a button three times in quick succession, and then once more after a pause. `across` is
// how far along the button to press, so as to be over a cell.
fn expect_only_a_fresh_press_plans(
  tab: BrowserTab,
  button: Str,
  with_finger: Bool,
  across: F64 = 0.5,
) {
  tab.hover(button)
  wait(1s)
  box = tab.bounding_box(button)
  (x, y) = (box.x + box.width * across, box.y + box.height * 0.75)
  press_at(tab, button, x, y, with_finger)
  for _ in 0..2 {
    press_at(tab, css(".calendar"), x + 1.0, y + 1.0, with_finger)
  }

  expect tab.count(css(".day.outing-laps")) == 0
  wait(1s)
  press_at(tab, css(".calendar"), x, y, with_finger)
  expect tab.count(css(".day.outing-laps")) == 1
}

test "whichever button uncovers the calendar, the rest of its double press plans nothing" {
  set_time_limit(120s)
  with_finger = each(false, true)
  var flown = Summer(1, :lodge)
  for _ in 0..12 { flown.pass_week() }
  flown.leave()
  tab = open_summer(flown)
  expect_only_a_fresh_press_plans(tab, "Replay from June", with_finger)
  for (button, across) in [(Text("Cancel"), 0.5), (css("#choose-folly"), 0.95)] {
    tab.click("Undo")
    tab.click("New summer")
    expect_only_a_fresh_press_plans(tab, button, with_finger, across: across)
  }

  // In a window of this size, the handbook's button lies over the calendar too.
  tab.resize(1280, 640)
  tab.click("Undo")
  tab.click("How to play")
  expect_only_a_fresh_press_plans(tab, "Close", with_finger)
}

test "a double click outside a dialog closes it, and plans nothing" {
  tab = open_fresh()
  cell = tab.bounding_box(day("digby", 12))
  tab.click("New summer")
  press_at(tab, css("dialog"), cell.x + 10.0, cell.y + 10.0, false)
  expect tab.count(css("dialog")) == 0
  press_at(tab, css(".calendar"), cell.x + 10.0, cell.y + 10.0, false)
  expect row(tab, "digby") == "RRRRRRRRRRRR"
}

test "a click on a cell can be followed at once by a drag from it" {
  tab = open_fresh()
  tab.click(day("digby", 2))
  drag_out(tab, day("digby", 2), day("digby", 4))
  tab.pointer_up()
  expect row(tab, "digby") == "RLLLRRRRRRRR"
}

test "a pinch on the calendar plans nothing" {
  tab = open_fresh()
  tab.finger_down(day("clover", 6), 5.0, 10.0)
  tab.finger_down(day("digby", 7), 5.0, 10.0, finger: 2)
  tab.finger_move(day("agatha", 3), 5.0, 10.0)
  tab.finger_move(day("fergus", 10), 5.0, 10.0, finger: 2)
  tab.finger_up()
  tab.finger_up(finger: 2)
  expect tab.count(css(".day.outing-laps")) == 0
}

test "a second finger on the calendar abandons the stroke, whichever finger moves or lifts first" {
  set_time_limit(120s)
  tab = open_fresh()
  for mover in 1..=2 {
    for first_up in 1..=2 {
      tab.finger_down(day("clover", 6), 5.0, 10.0)
      tab.finger_down(day("fergus", 9), 5.0, 10.0, finger: 2)
      tab.finger_move(
        day(if mover == 1 { "clover" } else { "fergus" }, 7),
        5.0,
        10.0,
        finger: mover,
      )
      tab.finger_up(finger: first_up)
      tab.finger_up(finger: 3 - first_up)
      expect tab.count(css(".day.outing-laps")) == 0
    }
  }

  tab.tap(day("digby", 6))
  expect row(tab, "digby") == "RRRRRLRRRRRR"
}

// Summer 4, replayed from June with Laps picked, and scrolled so that the whole calendar shows.
fn open_on_phone() -> BrowserTab {
  var summer = plain(4)
  summer.return_to_june()
  tab = open_summer(summer)
  tab.resize(390, 700)
  tab.scroll_by(css("canvas"), 0.0, 350.0)
  wait(1s)
  tab
}

fn scroll_page(tab: BrowserTab, pixels: F64) { tab.scroll_by(css("#line-digby"), 0.0, pixels) }

test "on a phone, a finger that the page scrolls under plans nothing, and a tap at rest does" {
  tab = open_on_phone()
  tab.finger_down(day("agatha", 3), 10.0, 10.0)
  scroll_page(tab, 60.0)
  tab.finger_up()
  expect row(tab, "agatha") == "NNNNLLLLLLRR" and tab.is_disabled("Undo")
  expect tab.texts(css(".totals b"))[0] == "1,046 lb"
  wait(1s)
  tab.tap(day("agatha", 3))
  expect row(tab, "agatha") == "NNLNLLLLLLRR" and tab.texts(css(".totals b"))[0] == "959 lb"
}

// The touches that can plan. The last lands on the months, until a scroll brings a heading under
// it.
type Touch = cell | drag | heading | above_heading

type Scroll = until_it_lands | under_it | there_and_back

fn touch(tab: BrowserTab, kind: Touch, while_down: fn()) {
  match kind {
    :cell | :drag => tab.finger_down(day("agatha", 3), 10.0, 10.0)
    :heading => tab.finger_down("Plan week 3 for everyone", 10.0, 4.0)
    :above_heading => {
      (months, heading) = (css(".months"), tab.bounding_box("Plan week 3 for everyone"))
      box = tab.bounding_box(months)
      tab.finger_down(months, heading.x - box.x + 10.0, 1.0)
    }
  }

  while_down()
  if kind == :drag { tab.finger_move(day("agatha", 8), 10.0, 10.0) }
  tab.finger_up()
}

test "no touch changes the plan if the page is scrolling when it lands, or scrolls before it lifts" {
  set_time_limit(120s)
  tab = open_on_phone()
  saved = tab.stored(:local, "summer")
  kind = each(Touch.cell, Touch.drag, Touch.heading, Touch.above_heading)
  for scroll in Scroll.all {
    if scroll == :until_it_lands {
      for pixels in [-12.0, -8.0, -4.0] {
        scroll_page(tab, pixels)
        wait(20ms)
      }
    }

    touch(tab, kind, () => {
      if scroll != :until_it_lands { scroll_page(tab, 26.0) }
      if scroll == :there_and_back { scroll_page(tab, -26.0) }
      wait(200ms)
    })

    expect tab.stored(:local, "summer") == saved and tab.is_disabled("Undo")
    wait(1s)
  }

  touch(tab, kind, () => {})
  expect tab.is_disabled("Undo") == (kind == :above_heading)
}

test "a tap plans at once in the place where a finger has stopped the page" {
  tab = open_on_phone()
  scroll_page(tab, 20.0)
  touch(tab, :cell, () => wait(200ms))
  touch(tab, :cell, () => {})
  expect row(tab, "agatha") == "NNLNLLLLLLRR"
}

// Fergus's chart has a shorter caption than Agatha's, so choosing him pulls the page's foot up.
test "at the foot of the page, a tap that makes the page shorter plans just its own cell" {
  tab = open_on_phone()
  scroll_page(tab, 2000.0)
  wait(1s)
  top = tab.bounding_box(css("h1")).y
  tab.finger_down(day("fergus", 12), 10.0, 3.0)
  wait(50ms)
  tab.finger_up()
  expect tab.bounding_box(css("h1")).y > top
  expect row(tab, "fergus") == "LLLLLLLLLLRL" and row(tab, "edith") == "NNNNLLLLLLRR"
}

test "the mouse and the keys plan while the page scrolls, even after a touch that didn't" {
  tab = open_on_phone()
  touch(tab, :heading, () => scroll_page(tab, 4.0))
  tab.press_in("Plan week 11 for everyone", "enter")
  expect row(tab, "digby") == "LLLLLLLLLLLR"
  drag_out(tab, day("agatha", 1), day("agatha", 2))
  scroll_page(tab, 4.0)
  tab.pointer_up()
  tab.click("Plan week 12 for everyone")
  expect row(tab, "agatha") == "LLNNLLLLLLLL"
}
