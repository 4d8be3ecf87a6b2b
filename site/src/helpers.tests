// What the page tests share.
import json
import test_tabs { BrowserTab, css, open_blank_tab }
import ./rules/fixtures { plain }
import ./rules/summer { Summer }

// Opens the page with this text as its saved summer. Few frames are drawn, since the tests seldom
// look at them.
pub fn open_saved(summer: Str, honors: Str? = none, by_touch: Bool = false) -> BrowserTab {
  tab = open_blank_tab()
  if by_touch { tab.add_touch_screen() }
  tab.store(:local, "summer", summer)
  if honors is some(text) { tab.store(:local, "honors", text) }
  tab.set_frame_rate(4)
  tab.visit("/")
  tab
}

pub fn open_summer(summer: Summer, by_touch: Bool = false) -> BrowserTab {
  open_saved(json.encode(summer), by_touch: by_touch)
}

// In summer 1, Agatha and Clover are dogged, Barnaby and Edith are fiery, Digby and Fergus are
// steady, Gertrude is a veteran and Horace is springy.
pub fn open_fresh() -> BrowserTab { open_summer(Summer(1, :lodge)) }

pub fn open_halted_at_85(seed: u32) -> BrowserTab {
  tab = open_summer(plain(seed, at: :choice))
  fly_past(tab, times: 2)
  halt(tab)
  tab
}

// The weeks are counted from 1, as they are on the page.
pub fn day(goose: Str, week: Int) -> Text { css("#day-{goose}-{week - 1}") }

pub fn drag_out(tab: BrowserTab, from: Str, to: Str) {
  tab.hover(from)
  tab.pointer_down()
  tab.point_at(to, 10.0, 10.0)
}

pub fn plan_block(tab: BrowserTab, outing: Str, from: Str, to: Str) {
  tab.click(css(".brushes button", text: outing))
  drag_out(tab, from, to)
  tab.pointer_up()
}

// A goose's row, with the first letter of what each week's cell is called. "I" is "In the nest".
pub fn row(tab: BrowserTab, goose: Str) -> Text {
  List
    .filled_by(12, i => Text((tab.name_of(day(goose, i + 1)).cut_text(": ").1 else "?")[..1]))
    .join("")
}

// A goose's strength, tiredness and capacity on the day of departure.
pub fn figures(tab: BrowserTab, goose: Str) -> List<Text> {
  tab.texts(css("#line-{goose} .figure"))
}

// The ropes are counted from 1 too.
pub fn rope(number: Int) -> Text { css("#rope-{number - 1}") }

pub fn give(tab: BrowserTab, goose: Str, number: Int) {
  tab.click("Pick up {goose}")
  tab.click(rope(number))
}

// This and the next three each skip to whatever comes next. `anyway` expects to be asked first.
pub fn fly_south(tab: BrowserTab, anyway: Bool = false) {
  tab.click("Fly south")
  if anyway { tab.click("Fly anyway") }
  tab.click("Skip to the end")
}

pub fn fly_past(tab: BrowserTab, times: Int = 1) {
  for _ in 0..times {
    tab.click("Fly on")
    tab.click("Skip to the end")
  }
}

pub fn halt(tab: BrowserTab) {
  tab.click("Halt here")
  tab.click("Skip to the end")
}

pub fn take_off(tab: BrowserTab, anyway: Bool = false) {
  tab.click("Take off")
  if anyway { tab.click("Take off anyway") }
  tab.click("Skip to the end")
}

pub fn log(tab: BrowserTab) -> List<Text> { tab.texts(css(".logbook li")) }
pub fn crowns(tab: BrowserTab) -> Int { tab.count(css(".verdict .won")) }

// What the flock's table says of each goose.
pub type Column = goose | load | tired | doing

pub fn crew(tab: BrowserTab, column: Column) -> List<Text> {
  tab.texts(css(".crew td:nth-child({Int(column) + 1})"))
}
