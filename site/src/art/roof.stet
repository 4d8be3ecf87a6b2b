// The palace from above, with its roof lifted off, and a goose at the end of each rope that's
// taken.
import ../rules/flight { Flight }
import ../rules/load
import ../rules/palace { Corner, Furnishing, Piece, Tile, safe_sag }
import ../rules/rigging { Rope, rope_count }
import ./bird { Figure }
import ./building
import ./furniture
import ./pen {
  Pen, Point, at, block, curve, dot, gold, height, line, placed, scatter, shape, tag, width,
}

const tile_size = 56.0
const center = Point { x: width / 2.0, y: height / 2.0 }
const half_roof = Point { x: 212.0, y: 150.0 }

// From -1 to 1 each way.
fn bearing(rope: Rope) -> Point {
  (x, y) = load.position(rope)
  at(F64(x) / 1.5 - 1.0, F64(y) / 1.5 - 1.0)
}

// The middle of the space in which a rope's goose stands.
pub fn perch(rope: Rope) -> Point {
  center + at(bearing(rope).x * 362.0, bearing(rope).y * 246.0)
}

fn anchor(rope: Rope) -> Point {
  center + at(bearing(rope).x * half_roof.x, bearing(rope).y * half_roof.y)
}

fn middle_of(tile: Tile) -> Point {
  center + (building.place_of(tile) - at(3.0, 2.0)) * tile_size
}

pub fn draw(pen: Pen, departure: Flight, time: F64) {
  block(pen, "#a8d081", 0.0, 0.0, width, height)
  for i in 0..120 {
    dot(pen, "#98c472", scatter(i) * width, scatter(i + 500) * height, 3.0)
  }

  for rope in 0..rope_count { draw_rope(pen, departure, rope) }
  floor(pen)
  low = departure.lowest_corner()
  sliding = about_to_slide(departure)
  for item in departure.palace.furniture.sorted_by(item => item.tile.row) {
    draw_piece(pen, item, low, sliding.has(item.piece), time)
  }

  for corner in Corner.all { tower(pen, corner, departure.sag(corner), time) }
  for rope, holder in departure.rigging.holders {
    goose = holder else continue
    place = perch(rope) - at(0.0, 14.0)
    figure = Figure { goose, place, pose: :standing, size: 1.15, faces_left: bearing(rope).x > 0.0 }
    bird.draw(pen, figure, time)
  }
}

fn draw_rope(pen: Pen, departure: Flight, rope: Rope) {
  (from, to) = (anchor(rope), perch(rope))
  if departure.rigging.holders[rope] is some(goose) {
    line(pen, "#7a5638", 4.0, [from, to])
    next = rigging.next(rope)
    if goose.mate() is some(mate) and departure.rigging.holders[next] == mate {
      bond(pen, bird.ribbon_of(goose), to, perch(next))
    }
  } else {
    curve(pen, "#b99a66", 3.0, from, (from + to) / 2.0 + at(22.0, 18.0), to)
    dot(pen, "#b99a66", to.x, to.y, 5.0)
  }
}

// A pale band runs under a pair of mates, with a heart between them.
fn bond(pen: Pen, color: Str, from: Point, to: Point) {
  line(pen, "#ffffff40", 108.0, [from, to])
  middle = (from + to) / 2.0
  heart = if from.x == to.x { middle + at((middle.x - center.x) * 0.1, 0.0) } else { middle }
  placed(pen, heart, 1.0, 0.0, () => shape(pen, color, "M0 11C-20-2-9-17 0-6C9-17 20-2 0 11"))
}

fn floor(pen: Pen) {
  corner = center - half_roof
  block(
    pen,
    "#2f5a3a40",
    corner.x + 4.0,
    corner.y + 7.0,
    half_roof.x * 2.0,
    half_roof.y * 2.0,
    round: 8.0,
  )
  block(pen, gold, corner.x, corner.y, half_roof.x * 2.0, half_roof.y * 2.0, round: 8.0)
  for column in 0..palace.columns {
    for row in 0..palace.rows {
      from = middle_of(Tile { column, row }) - at(tile_size, tile_size) / 2.0
      color = if (column + row) % 2 == 0 { "#f8eedb" } else { "#e6d2b6" }
      block(pen, color, from.x, from.y, tile_size, tile_size)
    }
  }
}

// The pieces that would move in the first league.
fn about_to_slide(departure: Flight) -> List<Piece> {
  low = departure.lowest_corner()
  var tipped = copy departure.palace
  tipped.tip(low, departure.sag(low))
  tipped.moved_since(departure.palace)
}

// A piece that's going to slide trembles, and an arrow shows which way it will go.
fn draw_piece(pen: Pen, item: Furnishing, low: Corner, will_slide: Bool, time: F64) {
  middle = middle_of(item.tile)
  if will_slide {
    way = middle_of(low.tile()) - middle
    placed(pen, middle, 1.0, way.y.atan2(way.x), () => arrow(pen))
  }

  tremble = if will_slide { (time * 22.0 + middle.x).sin() * 0.06 } else { 0.0 }
  placed(pen, middle + at(0.0, 22.0), 0.92, tremble, () => furniture.draw(pen, item.piece))
}

fn arrow(pen: Pen) {
  line(pen, "#c5221f", 4.0, [at(20.0, 0.0), at(52.0, 0.0)])
  line(pen, "#c5221f", 4.0, [at(43.0, -8.0), at(52.0, 0.0), at(43.0, 8.0)])
}

fn tower(pen: Pen, corner: Corner, degrees: Int, time: F64) {
  place = anchor(3 * Int(corner))
  if degrees > safe_sag {
    dot(pen, "#c5221f70", place.x, place.y, 46.0 + (time * 5.0).sin() * 4.0)
  }

  dot(pen, "#fbf0dc", place.x, place.y, 33.0)
  dot(pen, building.color_of(corner), place.x, place.y, 29.0)
  tag(pen, corner.title, place, plate: "#00000000", color: "#ffffff", size: 19.0)
}
