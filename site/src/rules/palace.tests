fn parlor() -> Palace {
  var palace = Palace(400)
  palace.furnish(:piano, Tile { column: 3, row: 1 })
  palace.furnish(:trolley, Tile { column: 6, row: 0 })
  palace
}

fn places(palace: Palace) -> List<(Int, Int)> {
  palace.furniture.map(item => (Int(item.tile.column), Int(item.tile.row)))
}

test "furniture weighs most on the corners nearest to it" {
  // The piano is halfway across and a quarter of the way forward, and the trolley is in a corner.
  expect parlor().weight() == 470
  expect Corner.all.map(corner => parlor().weight_at(corner))
    == [122_500, 132_500, 107_500, 107_500]
}

test "each piece holds until the sag is more than its grip" {
  var palace = parlor()
  palace.tip(:ivy, 6)
  expect places(palace) == [(3, 1), (6, 0)]
  palace.tip(:ivy, 7)
  expect places(palace) == [(3, 1), (5, 1)]
  palace.tip(:ivy, 9)
  expect places(palace) == [(2, 2), (4, 2)]
}

test "the furniture piles up in whichever corner is low" (low: Corner) {
  var palace = parlor()
  for _ in 0..10 { palace.tip(low, 30) }
  expect not palace.is_free(low.tile())
  for item in palace.furniture {
    expect (item.tile.column - low.tile().column).abs() + (item.tile.row - low.tile().row).abs()
      <= 1
  }

  expect palace.weight_at(low) > 155_000
}

test "a piece whose way is blocked goes across, or else along, or else stays" {
  // The bed and the throne hold at 12°, and the trolley is on its way from (3, 2) to (0, 0).
  var palace = Palace(400)
  palace.furnish(:trolley, Tile { column: 3, row: 2 })
  for (piece, column, row, end) in [
    (Piece.bed, 2, 1, (2, 2)),
    (:throne, 2, 2, (3, 1)),
    (:bed, 3, 1, (3, 2)),
  ] {
    palace.furnish(piece, Tile { column, row })
    var tipped = copy palace
    tipped.tip(:clock, 12)
    expect places(tipped)[0] == end and tipped.furniture[0].has_slid == (end != (3, 2))
  }
}

test "a halt puts the furniture back, and hangs 10 lb of souvenirs from each corner" {
  var palace = parlor()
  for halts in 1..=2 {
    palace.tip(:ivy, 7)
    palace = palace.after_halt()
    expect places(palace) == places(parlor())
    expect palace.furniture.map(item => item.has_slid) == [false, true]
    expect palace.weight() == 470 + 40 * halts
    for corner in Corner.all {
      expect palace.weight_at(corner) == parlor().weight_at(corner) + 10_000 * halts
    }
  }
}
