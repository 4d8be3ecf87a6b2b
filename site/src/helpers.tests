// What the page tests share.
import json
import test_tabs { BrowserTab, css, open_blank_tab }
import ./rules/summer { Summer }

// Opens the page on a saved summer. Few frames are drawn, since the tests seldom look at them.
pub fn open_summer(summer: Summer) -> BrowserTab {
  tab = open_blank_tab()
  tab.store(:local, "summer", json.encode(summer))
  tab.set_frame_rate(4)
  tab.visit("/")
  tab
}

// In summer 1, Agatha and Clover are dogged, Barnaby and Edith are fiery, Digby and Fergus are
// steady, Gertrude is a veteran and Horace is springy.
pub fn open_fresh() -> BrowserTab { open_summer(Summer(1, :lodge)) }

// The weeks are counted from 1, as they are on the page.
pub fn day(goose: Str, week: Int) -> Text { css("#day-{goose}-{week - 1}") }

pub fn drag_out(tab: BrowserTab, from: Str, to: Str) {
  tab.hover(from)
  tab.pointer_down()
  tab.point_at(to, 10.0, 10.0)
}

pub fn plan_block(tab: BrowserTab, outing: Str, from: Str, to: Str) {
  tab.click(css(".brushes button", text: outing))
  drag_out(tab, from, to)
  tab.pointer_up()
}

// A goose's row, with the first letter of what each week's cell is called. "I" is "In the nest".
pub fn row(tab: BrowserTab, goose: Str) -> Text {
  List
    .filled_by(12, i => Text((tab.name_of(day(goose, i + 1)).cut_text(": ").1 else "?")[..1]))
    .join("")
}

// A goose's strength, tiredness and capacity on the day of departure.
pub fn figures(tab: BrowserTab, goose: Str) -> List<Text> {
  tab.texts(css("#line-{goose} .figure"))
}

// Flies on from the open choice, and skips to whatever comes next.
pub fn fly_past(tab: BrowserTab, times: Int = 1) {
  for _ in 0..times {
    tab.click("Fly on")
    tab.click("Skip to the end")
  }
}
