import ../rules/choice { Choice }
import ../rules/goose { Goose }
import ../rules/keeper
import ../rules/palace { Palace, Tile }
import ../rules/rigging { Rigging }

// Three mighty geese hold the other corners, and the trolley stands in the middle of the floor.
fn weak_at(corner: Corner) -> Journey {
  var rigging = Rigging(), palace = Palace(600)
  for i, goose in [Goose.pip, :moss, :wren] {
    rigging.seat_by_unseating(goose, 3 * ((Int(corner) + 1 + i) % 4))
  }

  palace.furnish(:trolley, Tile { column: 3, row: 2 })
  flock = List.filled(11, training.Bird { nature: :steady, earned: 400_000 })
  Journey(Flight { flock, rigging, palace })
}

test "the weak corner is the one that's drawn lowest" (corner: Corner) {
  stance = stance_at(instant_at(weak_at(corner), 5.0), 0.0)
  level = Stance { ..stance, tilt: Point {} }
  dips = Corner.all.map(each_corner => {
    (x, z) = building.anchor(3 * Int(each_corner))
    stance.project(x, 0.0, z).y - level.project(x, 0.0, z).y
  })

  expect dips.all(dip => dip <= dips[Int(corner)]) and dips[Int(corner)] > 20.0
}

test "a sliding piece is drawn between its tiles" {
  journey = weak_at(:bell)
  expect props_at(instant_at(journey, -0.5))[0].place == at(3.0, 2.0)
  expect props_at(instant_at(journey, 0.5))[0].place == at(3.5, 1.5)
}

test "the palace starts and ends on the ground, and the country stops where the flight did" {
  journey = weak_at(:bell)
  end = F64(journey.leagues())
  expect [-lift_off, 0.0, end + landing].map(position => instant_at(journey, position).altitude)
    == [0.0, 1.0, 0.0]
  expect [-lift_off, end + landing].map(position => distance(instant_at(journey, position)))
    == [0.0, end]
}

fn departure() -> Flight { keeper.plainly_kept(1, :lodge).departure() }

test "the palace sets down at a halt as it flew, and lifts off with its furniture put back" {
  journey = Journey(departure(), choices: [:took_off(departure().rigging), :open, :open])
  instants = [40.0, 46.99, 47.0, 51.0].map(position => instant_at(journey, position))
  expect instants.map(now => now.altitude.to_fixed(3)) == ["1.000", "0.000", "0.000", "1.000"]
  expect instants.map(now => props_at(now) == building.props_of(departure().palace))
    == [false, false, true, true]
  expect distance(instants[2]) == 40.0

  waiting = instant_at(journey, legs.end_of(journey))
  expect waiting.league == 60.0 and waiting.altitude == 1.0
}

test "a palace that can't take off again stays where it halted" {
  journey = Journey(departure(), choices: [:took_off(Rigging()), :open, :open])
  for position in 47..=58 {
    now = instant_at(journey, F64(position))
    expect now.altitude == 0.0 and distance(now) == 40.0 and now.before.rigging == Rigging()
  }
}

test "no choice changes the picture of a league that's been flown, and the country never jumps" {
  waiting = Journey(departure(), choices: choice.undecided)
  chosen = each(Choice.flew_on, Choice.took_off(departure().rigging))
  journey = Journey(departure(), choices: [chosen, chosen, chosen])
  for tenths in -40..(legs.end_of(journey) * 10.0).to_int_clamped() {
    position = F64(tenths) / 10.0
    (now, then) = (instant_at(journey, position), instant_at(waiting, position))
    expect 0.0 <= distance(instant_at(journey, position + 0.1)) - distance(now) < 0.11
    if position > 40.0 { continue }
    expect stance_at(now, 0.0) == stance_at(then, 0.0) and props_at(now) == props_at(then)
    expect (distance(now) - distance(then)).abs() < 0.000001
  }
}
