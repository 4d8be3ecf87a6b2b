import ./fixtures { full_crew }
import ./palace { Tile }

fn finish(edit flight: Flight) {
  while flight.status() == :aloft { flight.advance() }
}

test "a bird tires by the square of its load" {
  bird = Bird { nature: :steady, earned: 28_000, tiredness: 1000 }
  expect tiredness_after(bird, 100, 100) == 1850
  expect tiredness_after(bird, 200, 100) == 4400
  expect tiredness_after(bird, 200, 125) == 5250
}

test "a strong, rested flock arrives with everyone" {
  var flight = full_crew(800)
  finish(edit flight)
  expect flight.status() == :arrived and flight.rigging.crew().size == 11
}

test "a spent bird takes its fresh mate with it, and the rest take up their load" {
  var flight = full_crew(800)
  flight.flock[Int(Goose.digby)].tiredness = 99_900
  flight.advance()
  expect not flight.rigging.has(:digby) and not flight.rigging.has(:clover)
  expect flight.bird(:clover).tiredness < fine
  expect flight.rigging.crew().size == 9 and flight.loads().sum() == 800
}

test "a gosling or a single goose leaves alone" (goose: Goose) {
  if goose.mate() is not none { return }
  var flight = full_crew(800)
  flight.flock[Int(goose)].tiredness = 99_900
  flight.advance()
  expect flight.rigging.crew() == Goose.all.filter(other => other != goose)
}

test "the palace stays on the lawn with under 60% of its weight in lift, or with no birds" {
  expect full_crew(1833).status() == :aloft
  expect full_crew(1834).status() == :grounded
  expect Flight { ..full_crew(0), rigging: Rigging() }.status() == :grounded
}

test "whichever corner is weak, the furniture slides to it" (corner: Corner) {
  var flight = full_crew(600)
  flight.palace.furnish(:trolley, Tile { column: 3, row: 2 })
  var rigging = Rigging()
  for i, goose in Goose.all {
    rigging.seat_by_unseating(goose, (3 * Int(corner) + 1 + i) % 12)
  }

  flight.rigging = rigging
  for _ in 0..3 { flight.advance() }
  expect flight.palace.furniture[0].tile == corner.tile()
}

test "a squall can tip a corner that holds in still air" {
  var flight = full_crew(700)
  flight.palace.furnish(:trolley, Tile { column: 3, row: 2 })
  flight.squalls = [Squall { start: 10, corner: :clock }]
  for _ in 0..10 { flight.advance() }
  expect not flight.palace.furniture[0].has_slid
  flight.advance()
  expect flight.palace.furniture[0].has_slid
}

test "the forecast names the league at which the first bird lets go" {
  var flight = full_crew(1150)
  forecast = spent_at(flight.bird(:agatha), flight.loads().max() else 0)
  while flight.rigging.crew().size == 11 { flight.advance() }
  expect forecast == flight.league
}

test "a bird's capacity is the heaviest load with which it lasts" (
  nature: training.Nature,
  earned: u16,
  tiredness: Tiredness,
) {
  bird = Bird { nature, earned, tiredness }
  expect wants_out(bird) or spent_at(bird, capacity(bird)) is none
  expect spent_at(bird, capacity(bird) + 1) is not none
}

test "a fresh bird can carry a little more than its strength, and a half tired one much less" {
  // It has to last until the last league. That's worth 99.2 ordinary ones, which cost 84.32% at a
  // load equal to the bird's strength.
  expect capacity(Bird { nature: :steady, earned: 28_000 }) == 108
  expect capacity(Bird { nature: :steady, earned: 28_000, tiredness: 50_000 }) == 77
}

test "spent birds keep their ropes in the last league, but not in the one before" {
  for (league, status, crew) in [(98, Status.grounded, 0), (99, :arrived, 11)] {
    var flight = Flight { ..full_crew(800), league }
    for goose in Goose.all { flight.flock[Int(goose)].tiredness = 99_900 }
    flight.advance()
    expect flight.rigging.crew().size == crew and flight.status() == status
    expect flight.flock.all(bird => bird.tiredness == 100_000)
  }
}

test "a bird is forecast to last just when it would keep its rope to the end" {
  // With her strength to carry, Gertrude tires by 0.68% in each of the last leagues.
  var rigging = Rigging()
  rigging.seat_by_unseating(:gertrude, 0)
  var forecasts = List<League?>()
  for tiredness in [15_000, 15_500, 16_000] {
    var flight = Flight { ..full_crew(100), rigging }
    flight.flock[Int(Goose.gertrude)].tiredness = tiredness
    forecast = spent_at(flight.bird(:gertrude), 100)
    finish(edit flight)
    expect flight.rigging.has(:gertrude) == (forecast is none)
    expect wants_out(flight.bird(:gertrude)) == (tiredness > 15_000)
    forecasts.push(forecast)
  }

  expect forecasts == [none, none, 99]
}

test "a league in a squall costs 30% of an ordinary one more" {
  // Gertrude carries just her strength, over meadows that are worth 95% of an ordinary league.
  var rigging = Rigging()
  rigging.seat_by_unseating(:gertrude, 0)
  var calm = Flight { ..full_crew(100), rigging }
  var stormy = Flight { ..calm, squalls: [Squall { start: 0, corner: :rose }] }
  calm.advance()
  stormy.advance()
  expect (calm.bird(:gertrude).tiredness, stormy.bird(:gertrude).tiredness) == (807, 1062)
}

test "a palace may halt at three places, twice at most, and only if it's still aloft" {
  leagues = List.filled_by(101, league => league)
  expect leagues.filter(league => Flight { ..full_crew(800), league }.can_halt()) == [40, 60, 85]
  expect not Flight { ..full_crew(1834), league: 40 }.can_halt()

  var flight = full_crew(800)
  for league in [40, 60] {
    flight = Flight { ..flight, league }.after_halt(flight.rigging)
  }

  expect flight.halts_left() == 0 and not Flight { ..flight, league: 85 }.can_halt()
}

test "a halt rests every goose, on a rope or not, and the loads take in the souvenirs" {
  var flight = Flight { ..full_crew(800), league: 40 }
  for goose in Goose.all { flight.flock[Int(goose)].tiredness = 80_000 }
  flight.rigging.release(:digby)
  halted = flight.after_halt(flight.rigging)
  expect halted.flock.all(bird => bird.tiredness == 62_000)
  expect halted.rigging.crew().size == 9 and halted.loads().sum() == 840
}

test "a bird can carry far more for the few leagues that remain" {
  // From 85 it has to last 14 leagues, which cost 9.52% at a load equal to its strength.
  bird = Bird { nature: :steady, earned: 28_000 }
  expect capacity(bird, from: 85) == 324
  expect spent_at(bird, 325, from: 85) == 99
}
