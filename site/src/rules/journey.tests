import ./flight { full_crew }
import ./keeper
import ./palace { Tile }
import ./season { Residence }

fn partings(journey: Journey) -> List<Entry> {
  journey.log.filter(entry => entry.event is :drops_out(_) | :follows(_, _))
}

test "the log says who was spent and who only followed" {
  var flight = full_crew(600)
  flight.flock[Int(Goose.digby)].tiredness = 99_900
  journey = Journey(flight)
  expect partings(journey) == [
    Entry { league: 1, event: :drops_out(:digby) },
    Entry { league: 1, event: :follows(:clover, :digby) },
  ]
  expect Crown.all.map(crown => journey.has_won(crown)) == [true, true, false]
}

test "mates who are spent in the same league both drop out, and neither follows" {
  var flight = full_crew(600)
  for goose in [Goose.clover, :digby] { flight.flock[Int(goose)].tiredness = 99_900 }
  expect partings(Journey(flight)).map(entry => entry.event)
    == [:drops_out(:clover), :drops_out(:digby)]
}

test "a piece that slides is logged once, and costs a crown" {
  var flight = full_crew(600)
  flight.rigging.release(:agatha)
  flight.palace.furnish(:trolley, Tile { column: 6, row: 4 })
  journey = Journey(flight)
  expect journey.log.filter(entry => entry.event is :slides(_, _))
    == [Entry { league: 1, event: :slides(:trolley, :clock) }]
  expect Crown.all.map(crown => journey.has_won(crown)) == [true, false, false]
}

test "a palace that never leaves the lawn wins nothing, though nothing slid" {
  journey = Journey(full_crew(5000))
  expect journey.leagues() == 0 and journey.crowns() == 0
}

test "a bird tires only while it holds a rope, and everyone who lets go is logged" (
  seed: u32,
  residence: Residence,
) {
  journey = Journey(keeper.plainly_kept(seed, residence).departure())
  for goose in Goose.all {
    expect journey.end().rigging.has(goose) == (journey.parting(goose) is none)
    parting = journey.parting(goose) else continue
    expect journey.at(parting.league - 1).rigging.has(goose)
    expect journey.end().bird(goose) == journey.at(parting.league).bird(goose)
  }
}

test "a bird that's spent in the last league costs the third crown, and only that" {
  var flight = full_crew(800)
  cost = Journey(flight).end().bird(:horace).tiredness
  flight.flock[Int(Goose.horace)].tiredness = 100_000 - cost
  journey = Journey(flight)
  expect partings(journey) == [Entry { league: 100, event: :drops_out(:horace) }]
  expect Crown.all.map(crown => journey.has_won(crown)) == [true, true, false]

  flight.flock[Int(Goose.horace)].tiredness -= 1
  expect Journey(flight).crowns() == 3
}
