import test_tabs { css, open_tab, role, wait }
import ./helpers { day, drag_out, figures, open_fresh, plan_block, row }

with test_tabs

test "a drag plans a block, which can be undone and redone, and outlasts a reload" {
  tab = open_fresh()
  plan_block(tab, "Haul", day("horace", 5), day("gertrude", 3))
  expect row(tab, "gertrude") == "RRHHHRRRRRRR" and row(tab, "horace") == "RRHHHRRRRRRR"
  expect row(tab, "fergus") == "RRRRRRRRRRRR"
  tab.click("Undo")
  expect row(tab, "horace") == "RRRRRRRRRRRR" and tab.is_disabled("Undo")
  tab.click("Redo")
  tab.reload()
  expect row(tab, "horace") == "RRHHHRRRRRRR"
}

test "the figures for the day follow the plan" {
  tab = open_fresh()
  expect figures(tab, "digby") == ["72 lb", "0%", "78 lb"]

  // A haul adds 10 lb and 44%, of which a week's rest leaves 9.5 lb and 24.2%.
  // He can then carry 81.5 × √(75.8 / 85), which is 77.0 lb.
  plan_block(tab, "Haul", day("digby", 11), day("digby", 11))
  expect figures(tab, "digby") == ["82 lb", "24%", "77 lb"]

  // With his mate beside him, it's a fifth less tiring.
  tab.click(day("clover", 11))
  expect figures(tab, "digby") == ["82 lb", "19%", "79 lb"]
}

test "practice that's begun overtired is marked" {
  tab = open_fresh()
  plan_block(tab, "Haul", day("digby", 6), day("digby", 8))
  expect tab.name_of(day("digby", 7)) == "Digby, week 7: Haul"
  expect tab.name_of(day("digby", 8)) == "Digby, week 8: Haul, overtired"
  expect tab.count(css(".wasted")) == 1
}

test "only parents go to the nursery, and four weeks there bring a gosling out" {
  tab = open_fresh()
  expect figures(tab, "wren") == ["In the nest"]
  plan_block(tab, "Nursery", day("fergus", 2), day("horace", 5))
  expect row(tab, "fergus") == "RNNNNRRRRRRR" and row(tab, "horace") == "RRRRRRRRRRRR"
  expect row(tab, "wren") == "IIIIIRRRRRRR"
  expect figures(tab, "wren") == ["42 lb", "0%", "45 lb"]
}

test "a week's heading plans that week for everyone" {
  tab = open_fresh()
  tab.click("Plan week 2 for everyone")
  expect tab.count(css(".day.outing-laps")) == 11 and row(tab, "horace") == "RLRRRRRRRRRR"
}

test "a drag shows its effect at once, and Escape takes it back" {
  tab = open_fresh()
  drag_out(tab, day("digby", 1), day("digby", 3))
  expect row(tab, "digby") == "LLLRRRRRRRRR"
  tab.press("escape")
  tab.pointer_up()
  expect row(tab, "digby") == "RRRRRRRRRRRR" and tab.is_disabled("Undo")
}

test "a touch that's interrupted plans nothing, and a tap plans one week" {
  tab = open_fresh()
  tab.finger_down(day("digby", 1), 10.0, 10.0)
  tab.finger_move(day("digby", 4), 10.0, 10.0)
  expect row(tab, "digby") == "LLLLRRRRRRRR"
  tab.cancel_touch()
  tab.tap(day("digby", 6))
  expect row(tab, "digby") == "RRRRRLRRRRRR"
}

test "the arrow keys and Enter plan a week" {
  tab = open_fresh()
  tab.focus(day("agatha", 1))
  for key in ["left", "up", "right", "down", "enter"] { tab.press(key) }
  expect row(tab, "barnaby") == "RLRRRRRRRRRR"
}

test "two tabs share one plan, and Undo in one can't erase the other's work" {
  first = open_fresh()
  first.click(day("digby", 1))
  second = open_tab("/")
  second.click(day("digby", 2))
  expect row(first, "digby") == "LLRRRRRRRRRR" and first.is_disabled("Undo")
}

test "turning to the ropes in the middle of a drag abandons it" {
  tab = open_fresh()
  drag_out(tab, day("digby", 1), day("digby", 3))
  tab.press_in("Outings", "right")
  tab.pointer_up()
  tab.click("Outings")
  expect row(tab, "digby") == "RRRRRRRRRRRR"
}

test "a week's forecast doesn't get in the way of the cells under it" {
  tab = open_fresh()
  tab.hover("Plan week 2 for everyone")
  wait(1s)
  expect tab.texts(role(:tooltip)) == ["Breezy: practice builds 30% more strength"]
  tab.click(day("agatha", 3))
  expect row(tab, "agatha") == "RRLRRRRRRRRR"
}

test "the keyboard can find out what Carries means, and a past week's weather" {
  tab = open_fresh()
  for _ in 0..2 { tab.click("Play this week") }
  tab.press_in("Plan week 12 for everyone", "tab")
  wait(1s)
  expect tab.texts(role(:tooltip))
    == ["The most that it could carry all the way south, in still air"]
  tab.press_in("Plan week 3 for everyone", "shift+tab")
  wait(1s)
  expect tab.texts(role(:tooltip)) == ["Breezy: practice builds 30% more strength"]
  tab.press("enter")
  expect row(tab, "digby") == "RRRRRRRRRRRR"
}
