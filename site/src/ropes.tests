import test_tabs { BrowserTab, css, open_tab }
import ./helpers {
  crew, crowns, day, fly_past, fly_south, give, open_fresh, open_halted_at_85, open_summer,
  plan_block, rope,
}
import ./rules/fixtures { plain }
import ./rules/keeper

with test_tabs

// One letter for each rope: its holder's initial, or a dot.
fn sketch(tab: BrowserTab) -> Text {
  tab.texts(css(".plate"))
    .map(plate => Text(if plate.starts_with("Rope") { "." } else { plate[..1] }))
    .join("")
}

fn numbers_in(text: Str) -> List<Int> { text.words().list().filter_map(word => word.to_int()) }

fn open_ropes() -> BrowserTab {
  tab = open_fresh()
  tab.click("Ropes")
  tab
}

test "a goose is given a rope by two clicks, and its mate comes too" {
  tab = open_ropes()
  tab.click("Pick up Digby")
  expect tab.is_visible("Choose a rope for Digby. Clover insists on the next one.")
  tab.click(rope(12))
  expect sketch(tab) == "C..........D"
  expect tab.name_of(rope(12)) == "Rope 12, beside the Clock tower: Digby"
  tab.click("Stand Clover down")
  expect sketch(tab) == "............"
  tab.click("Undo")
  expect sketch(tab) == "C..........D"
}

test "a goose is dragged from the list to a rope, and from there onto another goose" {
  tab = open_ropes()
  tab.drag("Pick up Horace", rope(2))
  tab.drag("Pick up Gertrude", rope(7))
  expect sketch(tab) == ".H....G....."
  tab.drag(rope(2), rope(7))
  expect sketch(tab) == ".G....H....." and tab.count(css(".holding")) == 0
}

type Hand = clicks | drag | keys

test "the others make room, however a goose is moved, and one Undo puts them all back" {
  tab = open_summer(plain(1))
  match each(Hand.clicks, Hand.drag, Hand.keys) {
    :clicks => give(tab, "Wren", 4)
    :drag => tab.drag(rope(9), rope(4))
    :keys => {
      tab.press_in("Pick up Wren", "enter")
      tab.press_in(rope(4), "enter")
    }
  }

  expect sketch(tab) == "ABPWCDMEFGH."
  tab.click("Undo")
  expect sketch(tab) == "ABPCDMEFWGH." and tab.is_disabled("Undo")
  give(tab, "Horace", 3)
  expect sketch(tab) == "ABHCDMEFWGP."
}

test "a pair may take an empty rope to trade, but three geese don't fit in two ropes" {
  tab = open_summer(plain(1))
  give(tab, "Horace", 4)
  expect sketch(tab) == "ABPH.MEFWGCD"
  tab.click("Undo")
  give(tab, "Agatha", 6)
  expect sketch(tab) == "PCDMBAEFWGH."
}

test "a mate takes the side on which those in the way can trade, and one Undo takes it back" {
  tab = open_summer(plain(1))
  give(tab, "Pip", 5)
  expect sketch(tab) == "ABCDPMEFWGH."
  give(tab, "Agatha", 6)
  expect sketch(tab) == "PMCDBAEFWGH."
  tab.click("Undo")
  expect sketch(tab) == "ABCDPMEFWGH."
}

test "at a halt, the others make room for geese that have caught up, and Undo puts them back" {
  set_time_limit(120s)
  tab = open_halted_at_85(1)
  expect sketch(tab) == "..PCDMEF...."
  give(tab, "Agatha", 5)
  expect sketch(tab) == ".PCDABMEF..."
  give(tab, "Gertrude", 8)
  expect sketch(tab) == ".PCDABMGEF.."
  for _ in 0..2 { tab.click("Undo") }
  expect sketch(tab) == "..PCDMEF...." and tab.is_disabled("Undo")
}

test "a goose that's dropped on nothing, or put back with Escape, keeps its rope" {
  tab = open_ropes()
  give(tab, "Horace", 2)
  tab.drag(rope(2), css("h1"))
  expect tab.count(css(".holding")) == 0
  tab.click(rope(2))
  expect tab.count(css(".holding")) == 1
  tab.press("escape")
  tab.click(rope(5))
  expect sketch(tab) == ".H.........."
}

test "a goose that's dragged back to its own rope is put down" {
  tab = open_ropes()
  give(tab, "Horace", 2)
  tab.hover(rope(2))
  tab.pointer_down()
  tab.point_at(rope(2), 10.0, 10.0)
  tab.pointer_up()
  expect sketch(tab) == ".H.........." and tab.count(css(".holding")) == 0
}

test "filling the ropes moves nobody, and leaves out a gosling that won't fledge" {
  tab = open_ropes()
  give(tab, "Horace", 2)
  tab.click("Fill empty ropes")
  expect sketch(tab) == "AHCDEFG....B"
  expect tab.is_disabled("Fill empty ropes") and tab.is_disabled("Pick up Pip")
}

test "one goose is shown the whole weight, and told that it's too much" {
  tab = open_ropes()
  give(tab, "Gertrude", 1)
  expect tab.texts(css("#roster-gertrude .pounds")) == ["735 of 100 lb"]
  expect tab.texts(css(".plate.over")) == ["Gertrude 735 lb"]
  expect tab.texts(css(".corners dd")) == ["30° high", "30° low", "30° low", "30° low"]
}

test "the loads that are shown add up to the palace, and good ropes are called good" {
  tab = open_summer(keeper.well_kept(1, :lodge))
  loads = tab.texts(css(".pounds")).map(text => text.cut(' ').0.to_int() else panic("not a load"))
  expect loads.size == 11 and loads.sum() == 840
  expect tab.has_text(css(".advice"), "The palace hangs well")
  tab.click("Stand Edith down")
  expect tab.texts(css(".advice")) == ["Edith has no rope."]
}

test "a load that would leave a goose spent in the last league isn't too much" {
  tab = open_summer(plain(23))
  expect tab.texts(css("#roster-horace .pounds")) == ["90 of 90 lb"]
  expect tab.count(css("#rope-10 .over")) == 0
  expect tab.texts(css(".advice"))
    == ["The palace hangs well, and in still air every goose would last. Expect two squalls."]
}

test "the warning about a load says what it assumes" {
  tab = open_summer(plain(127))
  warning = "Barnaby has too much to carry, and at this load would be spent by league 99."
  expect tab.texts(css("#roster-barnaby .pounds")) == ["96 of 95 lb"]
  expect tab.texts(css(".advice")) == [warning]
  tab.click("Fly south")
  expect tab.has_text(css("dialog"), warning)
}

test "each corner is shown its share of the weight" {
  // Each has 140 lb of the shell. The rest was added up by hand from where the six pieces stand.
  expect open_ropes().texts(css(".corners dt"))
    == ["Clock 149 lb", "Bell 174 lb", "Rose 190 lb", "Ivy 222 lb"]
}

test "a goose is marked on the roof just when its load is more than it can carry" {
  tab = open_summer(plain(2, residence: :pavilion))
  var marks = List<Bool>()
  for rope, text in tab.texts(css(".pounds")) {
    numbers = numbers_in(text)
    marks.push(tab.count(css("#rope-{rope} .over")) == 1)
    expect marks[rope] == (numbers[0] > numbers[1])
  }

  expect marks.has(true) and marks.has(false)
}

test "once the palace has left in one tab, a drag or an Undo in another can't change the ropes" {
  first = open_summer(keeper.well_kept(1, :lodge))
  first.click("Stand Pip down")
  first.hover("Pick up Pip")
  first.pointer_down()
  first.point_at(rope(1), 10.0, 10.0)

  second = open_tab("/")
  second.click("Fly south")
  second.click("Fly anyway")
  first.pointer_up()
  first.press("control+z")
  expect first.count(css(".flying")) == 1 and second.count(css(".flying")) == 1
  for tab in [first, second] { expect crew(tab, :doing)[2] == "Riding indoors" }
}

test "the loads aren't called the day's while the piano and the bath are still to come" {
  tab = open_ropes()
  expect tab.texts(css(".legend")) == [
    "Its load without the 105 lb of furniture to come, of the most that it can carry all the way",
  ]
}

test "in every week, the loads and what they're said to leave out make the weight that lifts off" {
  var summer = plain(2, residence: :pavilion)
  lifted = summer.departure().palace.weight()
  summer.return_to_june()
  tab = open_summer(summer)
  tab.click("Ropes")
  for passed in 0..=12 {
    if passed > 0 { tab.click("Play this week") }
    shown = tab.texts(css(".pounds")).sum(text => numbers_in(text)[0])
    expect shown + numbers_in(tab.texts(css(".legend"))[0]).sum() == lifted
  }
}

fn open_holding_pip() -> BrowserTab {
  tab = open_fresh()
  plan_block(tab, "Nursery", day("agatha", 1), day("agatha", 4))
  tab.click("Ropes")
  tab.click("Pick up Pip")
  expect tab.is_visible("Choose a rope for Pip.")
  tab
}

test "a gosling is put down when Undo sends it back to the nest" {
  tab = open_holding_pip()
  tab.click("Undo")
  expect not tab.is_visible("Choose a rope for Pip.")
}

type Upset = undo | other_tab | new_summer

test "however a held gosling comes to be too young, no rope is asked for" {
  set_time_limit(120s)
  tab = open_holding_pip()
  match each(Upset.undo, Upset.other_tab, Upset.new_summer) {
    :undo => tab.press("ctrl+z")
    :other_tab => open_tab("/").click(day("agatha", 1))
    :new_summer => {
      tab.click("New summer")
      tab.click(css("#choose-lodge"))
      tab.click("Skip to departure")
    }
  }

  expect tab.is_disabled("Pick up Pip") and tab.count(css(".holding, .held")) == 0
  expect tab.is_visible("Drag a goose to a rope, or click one and then the other.")
}

const steady_button = "Steady the palace"
const idle_status = "Drag a goose to a rope, or click one and then the other."

fn corners(tab: BrowserTab) -> List<Text> { tab.texts(css(".corners dd")) }
fn said(tab: BrowserTab) -> Text { tab.texts(css(".roster-head [role=status]")).join("") }

// A plain summer with these geese on the ropes, from the one numbered `first` onward.
fn open_with_crew(seed: u32, geese: [Goose], first: Int = 1) -> BrowserTab {
  var summer = plain(seed)
  for goose in Goose.all { summer.stand_down(goose) }
  for i, goose in geese { summer.give_rope(goose, first - 1 + i) }
  open_summer(summer)
}

test "one press turns summer 4 from a fall into three crowns" {
  set_time_limit(120s)
  tab = open_summer(plain(4, at: :verdict))
  expect tab.is_visible("Down after 82 leagues") and not tab.is_visible(steady_button)
  tab.click("Change the ropes")
  expect corners(tab)[0] == "8° low"
  tab.click(steady_button)
  expect said(tab) == "Gertrude moves to rope 12." and sketch(tab) == "ABPCDMEFW.HG"
  expect tab.texts(css("#rope-11 .plate")) == ["Gertrude 67 lb"]
  expect corners(tab) == ["1° low", "2° high", "level", "level"] and tab.is_disabled(steady_button)
  fly_south(tab)
  fly_past(tab, times: 3)
  expect crowns(tab) == 3
}

test "a press is one step of Undo, and is saved" {
  tab = open_summer(plain(4))
  tab.click(steady_button)
  tab.click("Undo")
  expect sketch(tab) == "ABPCDMEFWGH." and said(tab) == idle_status
  expect tab.is_disabled("Undo") and not tab.is_disabled(steady_button)
  tab.click("Redo")
  tab.reload()
  expect sketch(tab) == "ABPCDMEFW.HG"
}

test "of two swaps that do as well, a press makes the one with the lowest rope" {
  tab = open_summer(plain(55))
  expect corners(tab)[0] == "10° low"
  tab.click(steady_button)
  expect said(tab) == "Moss moves to rope 12." and sketch(tab) == "ABPCD.EFWGHM"
  expect corners(tab) == ["1° low", "2° low", "1° low", "4° high"]
}

test "a trade names first the goose that was on the lower-numbered rope" {
  tab = open_with_crew(12, [
    :agatha, :barnaby, :horace, :gertrude, :pip, :clover, :digby, :edith, :fergus, :moss, :wren,
  ])
  expect sketch(tab) == "ABHGPCDEFMW." and corners(tab)[3] == "7° low"
  tab.click(steady_button)
  expect said(tab) == "Horace and Moss trade ropes." and sketch(tab) == "ABMGPCDEFHW."
  expect corners(tab) == ["1° low", "1° low", "4° high", "2° low"]
}

test "a press gives no rope to a goose that has stood down" {
  tab = open_summer(plain(5))
  tab.click("Stand Gertrude down")
  expect corners(tab)[3] == "17° low"
  tab.click(steady_button)
  expect said(tab) == "Moss moves to rope 10." and sketch(tab) == "ABPCD.EFWMH."
  expect corners(tab) == ["1° low", "2° high", "level", "1° low"]
}

test "the palace can't be steadied at just 6° low, with no crew, or if no swap would help" {
  sound = open_summer(plain(9))
  expect corners(sound)[1] == "6° low" and sound.is_disabled(steady_button)
  sound.close()
  bare = open_with_crew(3, [])
  expect sketch(bare) == "............" and bare.is_disabled(steady_button)
  bare.close()
  alone = open_with_crew(3, [:horace], first: 11)
  expect sketch(alone) == "..........H." and corners(alone).has("30° low")
  expect alone.is_disabled(steady_button)
}

test "a press puts down a goose that's held, and is told until the next move" {
  tab = open_summer(plain(4))
  tab.click("Pick up Pip")
  tab.click(steady_button)
  expect said(tab) == "Gertrude moves to rope 12." and tab.count(css(".holding, .held")) == 0
  tab.click("Pick up Pip")
  expect said(tab) == "Choose a rope for Pip."
  tab.press("escape")
  expect said(tab) == idle_status
}

test "by keyboard, the focus stays on the button until it's disabled, and then is beside it" {
  tab = open_summer(plain(16))
  tab.press_in(steady_button, "enter")
  expect said(tab) == "Barnaby moves to rope 12." and tab.is_focused(steady_button)
  tab.press("space")
  expect tab.is_disabled(steady_button) and tab.is_focused(css("#roster-status"))
  for _ in 0..2 { tab.press("ctrl+z") }
  expect sketch(tab) == "ABPCDMEFWGH."
  tab.press("tab")
  expect tab.is_focused(steady_button)
}

test "on a small phone the button is beside the other, and a tap doesn't shift the list" {
  tab = open_summer(plain(4))
  tab.resize(340, 700)
  (button, fill) = (tab.bounding_box(steady_button), tab.bounding_box("Fill empty ropes"))
  expect button.y == fill.y and button.x + button.width <= 340.0
  list = tab.bounding_box(css(".roster"))
  tab.tap(steady_button)
  expect said(tab) == "Gertrude moves to rope 12." and tab.bounding_box(css(".roster")) == list
}

test "a press in one tab is seen in another, which can't make it again" {
  first = open_summer(plain(4))
  second = open_tab("/")
  first.click(steady_button)
  expect sketch(second) == "ABPCDMEFW.HG" and second.is_disabled(steady_button)
  second.click("Stand Pip down")
  expect said(first) == idle_status
}
