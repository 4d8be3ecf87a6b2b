import ../rules/goose { Goose }
import ../rules/palace { Palace, Tile }
import ../rules/rigging { Rigging }

// Three mighty geese hold the other corners, and the trolley stands in the middle of the floor.
fn weak_at(corner: Corner) -> Journey {
  var rigging = Rigging(), palace = Palace(600)
  for i, goose in [Goose.pip, :moss, :wren] {
    rigging.assign(goose, 3 * ((Int(corner) + 1 + i) % 4))
  }

  palace.furnish(:trolley, Tile { column: 3, row: 2 })
  flock = List.filled(11, training.Bird { nature: :steady, earned: 400_000 })
  Journey(Flight { flock, rigging, palace })
}

test "the weak corner is the one that's drawn lowest" (corner: Corner) {
  stance = stance_at(instant_at(weak_at(corner), 5.0), 0.0)
  level = Stance { ..stance, tilt: Point {} }
  dips = Corner.all.map(each_corner => {
    (x, z) = building.anchor(3 * Int(each_corner))
    stance.project(x, 0.0, z).y - level.project(x, 0.0, z).y
  })

  expect dips.all(dip => dip <= dips[Int(corner)]) and dips[Int(corner)] > 20.0
}

test "a sliding piece is drawn between its tiles" {
  journey = weak_at(:bell)
  expect props_at(instant_at(journey, -0.5))[0].place == at(3.0, 2.0)
  expect props_at(instant_at(journey, 0.5))[0].place == at(3.5, 1.5)
}

test "the palace starts and ends on the ground, and the country stops where the flight did" {
  journey = weak_at(:bell)
  end = F64(journey.leagues())
  expect [-lift_off, 0.0, end + landing].map(position => instant_at(journey, position).altitude)
    == [0.0, 1.0, 0.0]
  expect distance(journey, -lift_off) == 0.0 and distance(journey, end + landing) == end
}
