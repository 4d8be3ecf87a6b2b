fn everyone_at(outing: Outing) -> List<Resident> {
  Goose.all.map(goose => Resident { goose, outing, weariness: 0.0, care: 4 })
}

test "with the whole flock at one outing, each goose is in the picture and can be picked" {
  for outing in [Outing.rest, :paddle, :laps, :haul] {
    var grounds = Grounds()
    grounds.move(everyone_at(outing), 3.0, 0.02)
    for goose, figure in grounds.figures {
      expect 20.0 < figure.place.x < pen.width - 10.0 and 20.0 < figure.place.y < pen.height - 30.0
      expect grounds.goose_at(figure.place) == goose
    }
  }
}

test "a goose flies to its new outing, and settles there" {
  var grounds = Grounds()
  grounds.move(everyone_at(:rest), 0.0, 0.02)
  grounds.move(everyone_at(:paddle), 0.0, 0.02)
  expect grounds.figures[:agatha].pose is :flying(_)
  grounds.move(everyone_at(:paddle), 0.0, 3.0)
  expect grounds.figures[:agatha].pose == :swimming
}
