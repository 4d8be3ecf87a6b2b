fn everyone_at(outing: Outing) -> List<Resident> {
  Goose.all.map(goose => Resident { goose, outing, weariness: 0.0, care: 4 })
}

test "with the whole flock at one outing, each goose is in the picture and can be picked" {
  for outing in [Outing.rest, :paddle, :laps, :haul] {
    var grounds = Grounds()
    grounds.move(everyone_at(outing), 3.0, 0.02)
    for goose, figure in grounds.figures {
      expect 20.0 < figure.place.x < pen.width - 10.0 and 20.0 < figure.place.y < pen.height - 30.0
      expect grounds.goose_at(figure.place) == goose
    }
  }
}

test "a goose flies to its new outing, and settles there" {
  var grounds = Grounds()
  grounds.move(everyone_at(:rest), 0.0, 0.02)
  grounds.move(everyone_at(:paddle), 0.0, 0.02)
  expect grounds.figures[:agatha].pose is :flying(_)
  grounds.move(everyone_at(:paddle), 0.0, 3.0)
  expect grounds.figures[:agatha].pose == :swimming
}

test "with every parent in the nursery, no bird covers another's name" {
  var grounds = Grounds()
  residents = Goose.all.map(goose => {
    outing: Outing = if goose.mate() is none { :rest } else { :nursery }
    Resident {
      goose,
      outing: if goose.is_gosling() { none } else { outing },
      weariness: 0.0,
      care: 3,
    }
  })

  grounds.move(residents, 0.0, 0.02)
  for goose, figure in grounds.figures {
    // How far a bird reaches to each side, and above and below its middle.
    (side, above, below) = if goose.is_gosling() { (23.0, 33.0, 8.0) } else { (35.0, 40.0, 24.0) }
    for other, named in grounds.figures {
      // A name's plate is at most 72 by 20, and a gosling's is 50 wide.
      (half, drop) = if other.is_gosling() { (25.0, 22.0) } else { (36.0, 29.0) }
      gap = named.place + at(0.0, drop) - figure.place
      expect other == goose
        or gap.x.abs() >= side + half
        or not (-above - 10.0 < gap.y < below + 10.0)
    }
  }
}
