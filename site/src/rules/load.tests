import ./palace { Piece, Tile }

type Pounds = Int where 40 <= it <= 200

fn pulling(pounds: [Int]) -> Pulls { pounds.map(each_rope => Pull(each_rope * fine)) }

fn sags(palace: Palace, pulls: Pulls) -> List<Int> {
  Corner.all.map(corner => sag(palace, pulls, corner))
}

test "equal birds share an empty palace equally, and it hangs level" {
  pulls = pulling(List.filled(12, 80))
  expect share(Palace(600), pulls) == List.filled(12, 50)
  expect sags(Palace(600), pulls) == [0, 0, 0, 0]
}

test "in like positions, a bird twice as strong carries twice as much" {
  pulls = pulling([100, 50, 50, 100, 50, 50, 100, 50, 50, 100, 50, 50])
  expect share(Palace(800), pulls) == [100, 50, 50, 100, 50, 50, 100, 50, 50, 100, 50, 50]
}

test "an empty corner sags, and its neighbors carry the most" {
  // Each corner has 150 lb. Clock keeps 263/363 of its 240 lb of strength, so its strain is 86.3%
  // to the flock's 68.2%.
  pulls = pulling([0] + List.filled(11, 80))
  expect sags(Palace(600), pulls) == [9, -1, -2, -1]

  // Ropes 1 to 6 come to 61.6, 57.2, 52.8, 52.0, 51.3 and 50.5 lb, and the rest mirror them.
  expect share(Palace(600), pulls) == [0, 62, 57, 52, 52, 52, 50, 52, 52, 52, 57, 62]
}

test "a lone bird carries everything, wherever it is" (rope: Rope) {
  pulls = pulling(List.filled_by(12, other => if other == rope { 90 } else { 0 }))
  expect share(Palace(600), pulls)[rope] == 600
}

// The same sharing, written plainly with floats and from the ropes' places on the roof.
fn model(shell: F64, piece: Piece, tile: Tile, pounds: [Int]) -> List<F64> {
  xs = [0.0, 1.0, 2.0, 3.0, 3.0, 3.0, 3.0, 2.0, 1.0, 0.0, 0.0, 0.0]
  ys = [0.0, 0.0, 0.0, 0.0, 1.0, 2.0, 3.0, 3.0, 3.0, 3.0, 2.0, 1.0]
  var loads = List.filled(12, 0.0)
  for (x, y) in [(0.0, 0.0), (1.0, 0.0), (1.0, 1.0), (0.0, 1.0)] {
    nearness = (1.0 - (F64(tile.column) / 6.0 - x).abs()) * (1.0 - (F64(tile.row) / 4.0 - y).abs())
    weight = shell / 4.0 + F64(piece.pounds) * nearness
    holds = List.filled_by(
      12,
      rope => F64(pounds[rope]) * (10.0 - 3.0 * (xs[rope] - 3.0 * x).abs())
        * (10.0 - 3.0 * (ys[rope] - 3.0 * y).abs()),
    )
    for rope in 0..12 { loads[rope] += weight * holds[rope] / holds.sum() }
  }

  loads
}

test "the shares match a plain model" (birds: [Pounds?; 12], piece: Piece, tile: Tile) {
  pounds = birds.map(bird => Int(bird else 0))
  if pounds.sum() == 0 { return }
  var palace = Palace(700)
  palace.furnish(piece, tile)
  exact = model(700.0, piece, tile, pounds)
  for rope, load in share(palace, pulling(pounds)) { expect (F64(load) - exact[rope]).abs() < 1.1 }
}

test "when a bird lets go, nobody's load falls by more than rounding" (
  birds: [Pounds; 12],
  leaver: Rope,
) {
  var pounds = birds.map(bird => Int(bird))
  before = share(Palace(900), pulling(pounds))
  pounds[leaver] = 0
  for rope, load in share(Palace(900), pulling(pounds)) {
    expect rope == leaver or load >= before[rope] - 1
  }
}
