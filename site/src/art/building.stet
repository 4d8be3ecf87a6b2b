// The palace, seen from a little above and to the right, and open on two sides like a doll's house.
import ../rules/load
import ../rules/palace { Corner, Piece, Tile }
import ../rules/rigging { Rope }
import ../rules/season { Residence }
import ./furniture
import ./pen { Pen, Point, at, block, dot, gold, line, outline, oval, placed, polygon, shape }

// The palace's own axes run right, up and forward from the middle of its floor.
const tile_size = 50.0
const half_width = 175.0
const half_depth = 125.0
const ceiling = 150.0
const roof_top = 170.0
const turret_height = 88.0

const stone = "#fbf0dc"
const shaded_stone = "#e3cfb4"

pub table color_of(corner: Corner) -> Literal {
  :clock => "#4a78c2"
  :bell  => "#e0a230"
  :rose  => "#dd5f84"
  :ivy   => "#4c9a62"
}

data Paintwork { back_wall: Literal, side_wall: Literal, roof: Literal }

table paintwork(residence: Residence) -> Paintwork {
  :lodge    => Paintwork { back_wall: "#cfe0b8", side_wall: "#b7cda0", roof: "#cf8f6e" }
  :pavilion => Paintwork { back_wall: "#f3c1bd", side_wall: "#e7a9ab", roof: "#8fb8b4" }
  :folly    => Paintwork { back_wall: "#cfc8ea", side_wall: "#b8b0dc", roof: "#6f7fa8" }
}

// Where the palace is on the canvas. `tilt` is how far its right and its front have dropped, in
// radians.
pub data Stance { origin: Point, scale: F64, tilt: Point = Point {} }

// A piece of furniture, which may be between tiles.
pub data Prop { piece: Piece, place: Point }

pub fn place_of(tile: Tile) -> Point { at(F64(tile.column), F64(tile.row)) }

pub fn props_of(palace: palace.Palace) -> List<Prop> {
  palace.furniture.map(item => Prop { piece: item.piece, place: place_of(item.tile) })
}

pub fn Stance.project(self, x: F64, y: F64, z: F64) -> Point {
  (right, up) = turned(x, y, -@tilt.x)
  (forward, height) = turned(z, up, -@tilt.y)
  (across, near) = turned(right, forward, 0.26)
  @origin + at(across, near * 0.36 - height * 0.93) * @scale
}

fn turned(a: F64, b: F64, angle: F64) -> (F64, F64) {
  (a * angle.cos() - b * angle.sin(), a * angle.sin() + b * angle.cos())
}

// Where a rope is tied, as (right, forward).
pub fn anchor(rope: Rope) -> (F64, F64) {
  (x, y) = load.position(rope)
  ((F64(x) / 1.5 - 1.0) * half_width, (F64(y) / 1.5 - 1.0) * half_depth)
}

// Where a rope leaves the palace. The corner ropes leave from the tips of the towers.
pub fn Stance.knot(self, rope: Rope) -> Point {
  (x, z) = anchor(rope)
  @project(x, if rope % 3 == 0 { ceiling + turret_height } else { roof_top }, z)
}

pub fn draw(pen: Pen, stance: Stance, residence: Residence, props: [Prop], time: F64) {
  slab(pen, stance, -22.0, 0.0, "#b9a58f", "#9c8874")
  floor(pen, stance)
  walls(pen, stance, paintwork(residence))
  for prop in props.sorted_by(prop => (prop.place.y * 100.0 + prop.place.x).to_int_clamped()) {
    foot = stance.project((prop.place.x - 3.0) * tile_size, 0.0, (prop.place.y - 2.0) * tile_size)
    placed(pen, foot, stance.scale * 1.05, stance.tilt.x, () => furniture.draw(pen, prop.piece))
  }

  colonnade(pen, stance)
  slab(pen, stance, ceiling, roof_top, stone, shaded_stone)
  roof(pen, stance, paintwork(residence).roof, time)
}

// A box as large as the floor plan, of which the top, the front and the right side show.
fn slab(pen: Pen, stance: Stance, low: F64, high: F64, front: Str, side: Str) {
  (x, z) = (half_width + 10.0, half_depth + 10.0)
  upright(pen, stance, front, at(-x, z), at(x, z), low, high)
  upright(pen, stance, side, at(x, z), at(x, -z), low, high)
  level(pen, stance, stone, at(-x, -z), at(x, z), high)
  middle = (low + high) / 2.0
  trim = [
    stance.project(-x, middle, z),
    stance.project(x, middle, z),
    stance.project(x, middle, -z),
  ]
  line(pen, gold, 3.0 * stance.scale, trim)
}

// In these two, a Point is a place on the floor plan.
fn upright(pen: Pen, stance: Stance, color: Str, from: Point, to: Point, low: F64, high: F64) {
  corners = [(from, low), (to, low), (to, high), (from, high)]
  polygon(pen, color, corners.map(((place, y)) => stance.project(place.x, y, place.y)))
}

fn level(pen: Pen, stance: Stance, color: Str, from: Point, to: Point, y: F64) {
  corners = [from, at(to.x, from.y), to, at(from.x, to.y)]
  polygon(pen, color, corners.map(place => stance.project(place.x, y, place.y)))
}

fn floor(pen: Pen, stance: Stance) {
  for column in 0..palace.columns {
    for row in 0..palace.rows {
      from = at(F64(column) * tile_size - half_width, F64(row) * tile_size - half_depth)
      color = if (column + row) % 2 == 0 { "#f3e6cf" } else { "#d9bf9f" }
      level(pen, stance, color, from, from + at(tile_size, tile_size), 0.0)
    }
  }
}

fn walls(pen: Pen, stance: Stance, paint: Paintwork) {
  back_left = at(-half_width, -half_depth)
  wall(pen, stance, paint.side_wall, at(-half_width, half_depth), back_left, 3)
  wall(pen, stance, paint.back_wall, back_left, at(half_width, -half_depth), 5)
}

fn wall(pen: Pen, stance: Stance, color: Str, from: Point, to: Point, windows: Int) {
  upright(pen, stance, color, from, to, 0.0, ceiling)
  upright(pen, stance, "#fff6e888", from, to, 0.0, 16.0)
  bay = (to - from) / F64(windows)
  for i in 0..windows {
    middle = from + bay * (F64(i) + 0.5)
    upright(pen, stance, stone, middle - bay * 0.25, middle + bay * 0.25, 30.0, 120.0)
    for side in [-0.2, 0.2] {
      upright(pen, stance, "#aad6ee", middle + bay * side, middle + bay * (side * 0.1), 35.0, 115.0)
    }
  }
}

// The open sides have a column at each corner, and a rail that keeps the furniture in.
fn colonnade(pen: Pen, stance: Stance) {
  feet = [at(-half_width, half_depth), at(half_width, half_depth), at(half_width, -half_depth)]
  line(pen, gold, 2.5 * stance.scale, feet.map(foot => stance.project(foot.x, 13.0, foot.y)))
  for side in 0..2 {
    for i in 1..14 {
      foot = feet[side] + (feet[side + 1] - feet[side]) * (F64(i) / 14.0)
      post(pen, stance, gold, 1.5, foot, 13.0)
    }
  }

  for foot in feet {
    post(pen, stance, shaded_stone, 13.0, foot, ceiling)
    post(pen, stance, stone, 8.0, foot - at(2.0, 0.0), ceiling)
  }
}

fn post(pen: Pen, stance: Stance, color: Str, thickness: F64, foot: Point, top: F64) {
  ends = [stance.project(foot.x, 0.0, foot.y), stance.project(foot.x, top, foot.y)]
  line(pen, color, thickness * stance.scale, ends)
}

fn roof(pen: Pen, stance: Stance, color: Str, time: F64) {
  edge = at(half_width - 6.0, half_depth - 6.0)
  level(pen, stance, color, edge * -1.0, edge, roof_top)
  for corner in [Corner.clock, :bell] { turret(pen, stance, corner, time) }
  placed(pen, stance.project(0.0, roof_top, 0.0), stance.scale, stance.tilt.x, () => dome(pen))
  for corner in [Corner.ivy, :rose] { turret(pen, stance, corner, time) }
}

fn dome(pen: Pen) {
  shape(pen, stone, "M-52-24V0A52 17 0 0 0 52 0V-24z")
  for i in -2..=2 {
    block(pen, "#7fb0d0", F64(i) * 19.0 - 4.0, -3.0 - F64(i * i) * 1.5, 8.0, 14.0, round: 4.0)
  }

  shape(pen, gold, "M-56-24Q-60-62 0-82Q60-62 56-24A56 17 0 0 1-56-24")
  outline(pen, "#c9952e", 1.5, "M0-80Q-36-56-30-10M0-80V-8M0-80Q36-56 30-10")
  shape(pen, gold, "M-8-80L-11-95L-4-89L0-98L4-89L11-95L8-80z")
}

fn turret(pen: Pen, stance: Stance, corner: Corner, time: F64) {
  x = if corner.is_right { half_width } else { -half_width }
  z = if corner.is_front { half_depth } else { -half_depth }
  base = stance.project(x, if corner.is_front { ceiling } else { ceiling + 8.0 }, z)
  placed(pen, base, stance.scale, stance.tilt.x, () => {
    shape(pen, stone, "M-20-42V-6Q0 12 20-6V-42z")
    shape(pen, shaded_stone, "M9-42V1Q15-1 20-6V-42z")
    block(pen, "#6b7f9e", -6.0, -28.0, 9.0, 16.0, round: 4.5)
    shape(pen, color_of(corner), "M-26-42Q-8-58 0-84Q8-58 26-42Q0-30-26-42")
    flutter = (time * 5.0 + F64(Int(corner))).sin() * 3.0
    polygon(pen, color_of(corner), [at(0.0, -97.0), at(-20.0, flutter - 92.0), at(0.0, -87.0)])
    outline(pen, gold, 2.0, "M0-82V-98")
  })
}
