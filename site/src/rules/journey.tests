import ./fixtures { full_crew }
import ./keeper
import ./palace { Tile }
import ./rigging { Rigging, Rope }
import ./route { Squall }
import ./season { Residence }

fn partings(journey: Journey) -> List<Entry> {
  journey.log.filter(entry => entry.event is :drops_out(_) | :follows(_, _))
}

test "the log says who was spent and who only followed" {
  var flight = full_crew(600)
  flight.flock[Int(Goose.digby)].tiredness = 99_900
  journey = Journey(flight)
  expect partings(journey) == [
    Entry { league: 1, event: :drops_out(:digby) },
    Entry { league: 1, event: :follows(:clover, :digby) },
  ]
  expect Crown.all.map(crown => journey.has_won(crown)) == [true, true, false]
}

test "mates who are spent in the same league both drop out, and neither follows" {
  var flight = full_crew(600)
  for goose in [Goose.clover, :digby] { flight.flock[Int(goose)].tiredness = 99_900 }
  expect partings(Journey(flight)).map(entry => entry.event)
    == [:drops_out(:clover), :drops_out(:digby)]
}

test "a piece that slides is logged once, and costs a crown" {
  var flight = full_crew(600)
  flight.rigging.release(:agatha)
  flight.palace.furnish(:trolley, Tile { column: 6, row: 4 })
  journey = Journey(flight)
  expect journey.log.filter(entry => entry.event is :slides(_, _))
    == [Entry { league: 1, event: :slides(:trolley, :clock) }]
  expect Crown.all.map(crown => journey.has_won(crown)) == [true, false, false]
  expect journey.crowns() == 1
}

test "a loose piece that has nowhere to go isn't logged, and costs no crown" {
  // Rope 12 is empty, so a squall tips Clock, where the trolley already stands.
  var flight = full_crew(700)
  flight.palace.furnish(:trolley, Corner.clock.tile())
  flight.squalls = [Squall { start: 0, corner: :clock }]
  journey = Journey(flight)
  expect flight.sag(:clock) > Piece.trolley.grip
  expect journey.log.all(entry => entry.event is :enters(_)) and journey.crowns() == 3
}

test "a palace that never leaves the lawn wins nothing, though nothing slid" {
  journey = Journey(full_crew(5000))
  expect journey.leagues() == 0 and journey.crowns() == 0
}

test "a bird tires only while it holds a rope, and everyone who lets go is logged" (
  seed: u32,
  residence: Residence,
) {
  journey = Journey(keeper.plainly_kept(seed, residence).departure())
  for goose in Goose.all {
    expect journey.end().rigging.has(goose) == (journey.parting(goose) is none)
    parting = journey.parting(goose) else continue
    expect journey.at(parting.league - 1).rigging.has(goose)
    expect journey.end().bird(goose) == journey.at(parting.league).bird(goose)
  }
}

test "a bird that's spent in league 99 costs the third crown, and one in league 100 doesn't" {
  var flight = full_crew(800)
  cost = Journey(flight).at(99).bird(:horace).tiredness
  flight.flock[Int(Goose.horace)].tiredness = 100_000 - cost
  early = Journey(flight)
  expect partings(early) == [Entry { league: 99, event: :drops_out(:horace) }]
  expect Crown.all.map(crown => early.has_won(crown)) == [true, true, false]

  flight.flock[Int(Goose.horace)].tiredness -= 1
  late = Journey(flight)
  expect late.end().bird(:horace).tiredness == 100_000
  expect partings(late).is_empty() and late.crowns() == 3
}

test "in summer 813, Horace lets go at league 99, but Edith and Fergus keep their ropes at 100" {
  journey = Journey(keeper.plainly_kept(813, :lodge).departure())
  expect partings(journey) == [Entry { league: 99, event: :drops_out(:horace) }]
  expect [99, 100].map(league => flight.wants_out(journey.at(league).bird(:edith))) == [false, true]
  expect journey.end().rigging.has(:edith) and journey.end().rigging.has(:fergus)
  expect journey.has_won(:arrival) and journey.crowns() == 1
}

test "a squall or a region is logged as the palace reaches it, unless it comes down there" {
  var flight = full_crew(600)
  flight.squalls = [Squall { start: 25, corner: :rose }, Squall { start: 60, corner: :ivy }]
  expect Journey(flight).log.map(entry => (entry.league, entry.event)) == [
    (18, :enters(:forest)), (25, :squall(:rose)), (40, :enters(:peaks)), (60, :enters(:sea)),
    (60, :squall(:ivy)), (85, :enters(:groves)),
  ]

  flight.league = 59
  for goose in Goose.all { flight.flock[Int(goose)].tiredness = 99_900 }
  expect Journey(flight).log.all(entry => entry.event is :drops_out(_))
}

test "a slide is logged toward the corner that was low, even if a bird lets go as it happens" {
  // Rope 12 is empty, so a squall tips Clock. Clover and Digby leave Bell far lower a moment later.
  var flight = full_crew(700)
  flight.palace.furnish(:trolley, Tile { column: 3, row: 2 })
  flight.squalls = [Squall { start: 0, corner: :clock }]
  flight.flock[Int(Goose.digby)].tiredness = 99_900
  journey = Journey(flight)
  expect journey.at(1).lowest_corner() == :bell
  expect journey.log[0] == Entry { league: 1, event: :slides(:trolley, :clock) }
}

fn distance(a: Tile, b: Tile) -> Int { (a.column - b.column).abs() + (a.row - b.row).abs() }

test "the log has each piece's first move and each parting just once, at its league" (
  seed: u32,
  residence: Residence,
  moves: List<(Goose, Rope)>,
) {
  var summer = keeper.plainly_kept(seed, residence)
  for (goose, rope) in moves { summer.give_rope(goose, rope) }
  summer.fill_ropes()
  journey = Journey(summer.departure())
  for i, item in journey.start().palace.furniture {
    first = journey.states.find_where(state => state.palace.furniture[i].tile != item.tile)
    logged = journey.log.filter(entry => entry.event is :slides(piece, _) and piece == item.piece)
    expect logged.size <= 1 and logged.first()?.league == first
    if logged.first() is some(entry) and entry.event is :slides(_, corner) {
      moved_to = journey.at(entry.league).palace.furniture[i].tile
      expect distance(moved_to, corner.tile()) < distance(item.tile, corner.tile())
    }
  }

  has_no_slide = journey.log.all(entry => entry.event is not :slides(_, _))
  expect journey.has_won(:poise) == (journey.has_won(:arrival) and has_no_slide)

  var expected = List<Entry>()
  for goose in journey.start().rigging.crew() {
    league = journey.states.find_where(state => not state.rigging.has(goose)) else continue
    event: Event = if journey.states[league].bird(goose).tiredness == 100_000 {
      :drops_out(goose)
    } else {
      :follows(goose, goose.mate() else panic("it left for no reason"))
    }

    expected.push(Entry { league, event })
  }

  expect partings(journey).size == expected.size and expected.all(entry => journey.log.has(entry))
}

fn summer_one(choices: Choices) -> Journey {
  Journey(keeper.plainly_kept(1, :lodge).departure(), choices: choices)
}

// These are summer 1's on departure day.
fn all_ropes() -> Rigging { full_crew(0).rigging }

fn stops(journey: Journey) -> List<(Int, Event)> {
  journey.log
    .filter(entry => entry.event is :halts | :lifts_off(_, _) | :stays_down(_))
    .map(entry => (entry.league, entry.event))
}

test "a journey goes only as far as its first choice that isn't settled" {
  for (choices, league) in [
    (choice.undecided, 40),
    ([:flew_on, :open, :flew_on], 60),
    ([:flew_on, :flew_on, :halted(all_ropes())], 85),
  ] {
    journey = summer_one(choices)
    expect journey.leagues() == league and journey.waiting_at()?.league == league
    expect journey.log.all(entry => entry.league <= league) and journey.crowns() == 0
  }
}

test "summer 29 is down after exactly 85 leagues, and can't halt there" {
  last = each(Choice.open, Choice.took_off(all_ropes()))
  journey =
    Journey(keeper.plainly_kept(29, :lodge).departure(), choices: [:flew_on, :flew_on, last])
  expect journey.leagues() == 85 and journey.end().status() == :grounded
  expect journey.waiting_at() is none and stops(journey).is_empty()
}

test "two halts get summer 1 south, and the log has a piece's first move after each" {
  journey = summer_one([:took_off(all_ropes()), :took_off(all_ropes()), :open])
  expect stops(journey)
    == [(40, :halts), (40, :lifts_off(880, 11)), (60, :halts), (60, :lifts_off(920, 11))]
  expect journey.log.filter(entry => entry.event is :slides(:trolley, _)).map(entry => entry.league)
    == [1, 41, 61]
  expect journey.parting(:gertrude)?.league == 86
  expect journey.waiting_at() is none and journey.crowns() == 1
}

test "taking off with too little strength ends the flight at its halt" {
  journey = summer_one([:took_off(Rigging()), :open, :open])
  expect stops(journey) == [(40, :halts), (40, :stays_down(0))]
  expect journey.leagues() == 40 and journey.waiting_at() is none and journey.crowns() == 0
}

test "a halt costs summer 105 its third crown, and no other" {
  departure = keeper.plainly_kept(105, :lodge).departure()
  journey = Journey(departure, choices: [:flew_on, :flew_on, :took_off(all_ropes())])
  expect journey.end().rigging.crew().size == 11
  expect Crown.all.map(crown => journey.has_won(crown)) == [true, true, false]
}

// The ropes that are given out at a halt, or none to fly on.
type Stop = List<(Goose, Rope)>?

test "a journey with halts matches a plain model" (
  seed: u32,
  residence: Residence,
  wishes: [Stop; 3],
) {
  departure = keeper.plainly_kept(seed, residence).departure()
  var flight = copy departure, choices = choice.undecided, halts = 0
  var states: List<Flight> = [flight], slides = List<(Int, Piece)>(), told = List<Piece>()
  while flight.status() == :aloft {
    if [40, 60, 85].find(flight.league) is some(place) and halts < 2 {
      choices[place] = :flew_on
      if wishes[place] is some(moves) {
        flight = flight.after_halt(flight.rigging)
        for (goose, rope) in moves { flight.rigging.seat_keeping_crew(goose, rope) }
        choices[place] = :took_off(flight.rigging)
        halts += 1
        told.clear()
        expect flight.palace.furniture.map(item => item.tile)
          == departure.palace.furniture.map(item => item.tile)
        if flight.status() != :aloft { break }
      }
    }

    expect flight.loads().sum() == departure.palace.weight() + 40 * halts
    tiles = flight.palace.furniture.map(item => item.tile)
    flight.advance()
    states.push(flight)
    for i, item in flight.palace.furniture {
      if item.tile == tiles[i] or told.has(item.piece) { continue }
      told.push(item.piece)
      slides.push((flight.league, item.piece))
    }
  }

  journey = Journey(departure, choices: choices)
  expect journey.states == states and journey.end() == flight and journey.waiting_at() is none
  expect stops(journey).size == 2 * halts
  expect slides == journey.log.filter_map(entry => if entry.event is :slides(piece, _) {
    (entry.league, piece)
  } else {
    none
  })
}
