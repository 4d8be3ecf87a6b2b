import test_tabs { BrowserTab, css }
import ./helpers { crew, crowns, log, open_summer, row }
import ./rules/fixtures { plain, taken_to }
import ./rules/goose { Goose }
import ./rules/keeper
import ./rules/summer { Summer }

with test_tabs

fn total_load(tab: BrowserTab) -> Int {
  crew(tab, :load).sum(text => text.cut(' ').0.to_int() else panic("not a load"))
}

test "a well kept flock wins three crowns" {
  tab = open_summer(taken_to(keeper.well_kept(1, :lodge), :verdict))
  expect tab.texts(css(".verdict h2")) == ["The palace has arrived"]
  expect crowns(tab) == 3
  expect crew(tab, :doing).all(doing => doing.starts_with("On rope"))
}

test "the Queen has a remark for each way of arriving nonstop" {
  (seed, won, remark) = each(
    (5, 3, "Have We left yet? Oh. Arise, Keeper, and have an orange."),
    (22, 2, "Splendid birds. Now kindly find out where the tea has gone."),
    (9, 1, "We have arrived, and so, in a heap, has the furniture."),
  )
  tab = open_summer(plain(u32(seed), at: :verdict))
  expect tab.texts(css(".verdict h2, .verdict p")) == ["The palace has arrived", "“{remark}”"]
  expect crowns(tab) == won
}

// Where a flight ends, how far that is, and what the Queen says.
fn ending(summer: Summer) -> List<Text> {
  tab = open_summer(taken_to(summer, :verdict))
  told = tab.texts(css(".date span, .verdict h2, .verdict p"))
  tab.close()
  told
}

test "the page says where the palace came down, and the Queen remarks on the place" {
  var summer = plain(1)
  expect ending(summer) == [
    "In the orange groves",
    "Down after 87 leagues",
    "“So near that We can smell the marmalade.”",
  ]
  for goose in [Goose.agatha, :clover] { summer.stand_down(goose) }
  expect ending(summer)
    == ["In the Great Forest", "Down after 25 leagues", "“There is a squirrel in the throne room.”"]
  expect ending(plain(3, residence: :folly))
    == ["In the Gander Peaks", "Down after 57 leagues", "“We asked for somewhere warm.”"]
}

test "when Agatha is spent, Barnaby goes too, and the others take up all that they carried" {
  tab = open_summer(plain(2, at: :verdict, residence: :pavilion))
  tab.type("League", "55")
  expect crew(tab, :doing)[..3] == ["On rope 1", "On rope 2", "On rope 3"]
  expect total_load(tab) == 920 and tab.texts(css(".gauges dd"))[..2] == ["11 geese", "920 lb"]

  tab.type("League", "56")
  expect crew(tab, :doing)[..3] == ["Spent at 56", "Followed at 56", "On rope 3"]
  expect crew(tab, :load)[..2] == ["0 lb", "0 lb"]
  expect crew(tab, :tired)[0] == "100%" and crew(tab, :tired)[1] != "100%"
  expect total_load(tab) == 920 and tab.texts(css(".gauges dd"))[..2] == ["9 geese", "920 lb"]

  // They held ropes 1 and 2, and rope 12 was always empty.
  expect tab.texts(css(".gauges div:last-child > *")) == ["Clock corner", "30° low"]
  expect log(tab).reversed()[..2]
    == ["56 Barnaby follows Agatha.", "56 Agatha is spent, and lets go."]
}

test "Clover is spent as summer 105 arrives, and has flown the whole way" {
  tab = open_summer(plain(105, at: :verdict))
  expect crowns(tab) == 3
  expect crew(tab, :doing)[3..5] == ["On rope 4", "On rope 5"]
  expect crew(tab, :load)[3..5] == ["93 lb", "90 lb"] and crew(tab, :tired)[3] == "100%"
  expect tab.texts(css(".logbook li.bad")).all(entry => entry.contains("A squall"))
  tab.type("League", "99")
  expect crew(tab, :tired)[3] != "100%"
}

// This has no figures of its own, so it needs no update when the game is tuned.
test "the page shows the summer's own flight, at whichever league is picked" {
  summer = plain(3, residence: :pavilion)
  tab = open_summer(taken_to(summer, :verdict))
  var flight = summer.departure()
  while flight.status() == :aloft {
    if flight.league % 10 == 0 or flight.league == flight.squalls[0].start {
      tab.type("League", "{flight.league}")
      expect crew(tab, :load) == Goose.all.map(goose => "{flight.load_of(goose)} lb")
      expect crew(tab, :tired) == Goose.all.map(goose => "{flight.bird(goose).tiredness / 1000}%")
      low = flight.lowest_corner()
      expect tab.texts(css(".gauges div:last-child > *"))
        == ["{low.title} corner", words.about_sag(flight.sag(low))]
    }

    flight.advance()
  }

  tab.click("Skip to the end")
  expect flight.league > 40 and tab.value("League") == "{flight.league}"
}

test "a flight that falls short wins nothing, and the ropes can be tried again" {
  tab = open_summer(plain(2, at: :verdict, residence: :pavilion))
  expect tab.texts(css(".verdict h2, .verdict p"))
    == ["Down after 70 leagues", "“It is fortunate for you that the palace floats.”"]
  expect crowns(tab) == 0
  tab.click("Change the ropes")
  tab.click("Stand Pip down")
  tab.click("Fly south")
  tab.click("Fly anyway")
  expect tab.count(css(".verdict")) == 0 and crew(tab, :doing)[2] == "Riding indoors"
}

test "a summer that's replayed keeps its plan" {
  tab = open_summer(plain(2, at: :verdict, residence: :pavilion))
  tab.click("Replay from June")
  expect tab.is_visible("Week 1 of 12") and row(tab, "agatha") == "NNNNLLLLLLRR"
}
