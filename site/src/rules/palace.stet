// The palace, its furniture, and how the furniture slides.
must not panic

import ./route { Halts, most_halts }
import ./training { fine }

// The floor is tiled. Columns run from left to right, and rows from the back to the front.
pub const columns = 7
pub const rows = 5

pub type Column = Int where 0 <= it < columns
pub type Row = Int where 0 <= it < rows
pub data Tile { column: Column, row: Row }

// Each corner has a tower, which gives it its name.
pub table Corner | title: Str | is_right: Bool | is_front: Bool {
  clock          | "Clock"    | false          | false
  bell           | "Bell"     | true           | false
  rose           | "Rose"     | true           | true
  ivy            | "Ivy"      | false          | true
}

pub fn Corner.tile(self) -> Tile {
  Tile {
    column: if @is_right { columns - 1 } else { 0 },
    row: if @is_front { rows - 1 } else { 0 },
  }
}

// A piece comes loose when a corner sags by more degrees than its `grip`.
pub table Piece | title: Str          | pounds: Int | grip: Int {
  trolley       | "tea trolley"       | 10          | 6
  globe         | "globe"             | 15          | 7
  piano         | "piano"             | 60          | 8
  bath          | "bath"              | 45          | 9
  clock         | "grandfather clock" | 25          | 10
  bust          | "marble bust"       | 30          | 11
  throne        | "throne"            | 40          | 12
  bed           | "bed"               | 55          | 14
}

// A corner counts as weak once it sags enough to move anything.
pub const safe_sag = 6

claim every piece: Piece { piece.grip >= safe_sag }

// `home` is its first tile, and `has_slid` says whether it has ever moved to another.
pub data Furnishing { piece: Piece, tile: Tile, home: Tile, has_slid: Bool = false }

// The Queen buys this many pounds of souvenirs at each halt.
pub const souvenir_pounds = 40

// `shell` is the weight of the empty building, in pounds.
pub type Palace {
  pub readonly shell: u16,
  pub readonly furniture: List<Furnishing> = [],
  pub readonly halts: Halts = 0,
}
  // No two pieces are ever on the same tile.
  claim every a in 0..@furniture.size {
    every b in 0..@furniture.size { a == b or @furniture[a].tile != @furniture[b].tile }
  }
  claim every a in 0..@furniture.size {
    every b in 0..@furniture.size { a == b or @furniture[a].home != @furniture[b].home }
  }

pub fn Palace.new(shell: u16) -> Palace { Palace { shell } }

// No palace is heavier than the heaviest shell with a piano on every tile, and all its souvenirs.
pub const most_pounds =
  u16.max_value() + columns * rows * Piece.piano.pounds + most_halts * souvenir_pounds

pub type Weight = Int where 0 <= it <= most_pounds

proof fn has_room_for_its_furniture(palace: Palace) {
  claim palace.furniture.size <= columns * rows

  pigeonhole_in_range(
    palace.furniture,
    item => item.tile.row * columns + item.tile.column,
    0,
    columns * rows,
  )
}

fn Palace.souvenirs(self) -> Int { @halts * souvenir_pounds }

pub fn Palace.weight(self) -> Weight {
  proof has_room_for_its_furniture(self)
  @shell + @souvenirs() + @furniture.sum(item => item.piece.pounds)
}

pub fn Palace.is_free(self, tile: Tile) -> Bool { @furniture.all(item => item.tile != tile) }

pub fn Palace.furnish(edit self, piece: Piece, tile: Tile) {
  require @is_free(tile) and @furniture.all(item => item.home != tile)

  @furniture.push(Furnishing { piece, tile, home: tile })
}

// The furniture is put back, and the souvenirs come aboard.
pub fn Palace.after_halt(self) -> Palace {
  require @halts < most_halts
  claim result.halts == @halts + 1 and result.shell == @shell
  claim result.weight() == @weight() + 40
  claim is_put_back(self, result)

  furniture = @furniture.map(item => Furnishing { ..item, tile: item.home })
  Palace { shell: @shell, furniture, halts: @halts + 1 }
}

// Each piece is on its first tile, and one that had slid still has.
pub spec fn is_put_back(before: Palace, after: Palace) -> Bool {
  after.furniture.size == before.furniture.size and every i, was in before.furniture {
    after.furniture[i] == Furnishing { ..was, tile: was.home }
  }
}

// The weight that hangs from a corner, in thousandths of a pound. That's a quarter of the shell
// and of the souvenirs, and more of each piece the nearer that it stands.
pub fn Palace.weight_at(self, corner: Corner) -> Int {
  claim result == burden(self, corner)
  claim 0 <= result <= @weight() * fine

  floor_area = (columns - 1) * (rows - 1)
  (@shell + @souvenirs()) * fine / 4
    + @furniture.sum(item => item.piece.pounds * fine * leverage(item.tile, corner) / floor_area)
}

pub spec fn burden(palace: Palace, corner: Corner) -> Int {
  opaque

  claim result >= 0

  palace.shell * 250 + palace.halts * 10_000 + palace.furniture.sum(item => weight_on(corner, item))
}

// All of a piece's weight hangs from the corner that it stands in, and none from the far sides.
spec fn weight_on(corner: Corner, item: Furnishing) -> Int {
  across = 6 - (item.tile.column - corner.tile().column).abs()
  along = 4 - (item.tile.row - corner.tile().row).abs()
  item.piece.pounds * 1000 * across * along / 24
}

// The corners bear all of the palace between them, but for what's rounded off each piece.
pub proof fn corners_bear_it_all(palace: Palace) {
  spec borne =
    burden(palace, :clock) + burden(palace, :bell) + burden(palace, :rose) + burden(palace, :ivy)
  claim palace.weight() * fine - 105 <= borne <= palace.weight() * fine

  has_room_for_its_furniture(palace)
  corners_bear_each_piece(palace.furniture)
}

proof fn corners_bear_each_piece(items: [Furnishing]) {
  spec borne = items.sum(item => weight_on(:clock, item))
    + items.sum(item => weight_on(:bell, item))
    + items.sum(item => weight_on(:rose, item))
    + items.sum(item => weight_on(:ivy, item))
  claim 0 <= items.sum(item => item.piece.pounds) * fine - borne <= 3 * items.size

  if items.last() is some(item) {
    prove 0
      <= item.piece.pounds * fine
        - weight_on(:clock, item)
        - weight_on(:bell, item)
        - weight_on(:rose, item)
        - weight_on(:ivy, item)
      <= 3
    corners_bear_each_piece(items[..items.size - 1])
  }
}

fn leverage(tile: Tile, corner: Corner) -> Size {
  across = if corner.is_right { Int(tile.column) } else { columns - 1 - tile.column }
  along = if corner.is_front { Int(tile.row) } else { rows - 1 - tile.row }
  across * along
}

// Each piece that loses its grip slides one tile toward the low corner, if there's room.
pub fn Palace.tip(edit self, low: Corner, degrees: Int) {
  claim @weight() == old @weight() and @halts == old @halts
  claim @furniture.size == old @furniture.size
  claim every i, before in old @furniture {
    if degrees <= before.piece.grip { @furniture[i] == before }
  }

  claim slid_toward(low, old self, self)
  claim loose_pieces_moved(low, degrees, old self, self)

  for i in 0..@furniture.size {
    if degrees > @furniture[i].piece.grip { @slide(i, low.tile()) }
  }
}

// The pieces that aren't on the tiles where they were.
pub fn Palace.moved_since(self, before: Palace) -> List<Piece> {
  @furniture
    .filter(now => not before.furniture.any(was => was.piece == now.piece and was.tile == now.tile))
    .map(item => item.piece)
}

// The same pieces are there, and each is at most a tile from where it was, and no farther from
// `low`. It has slid just if it had already, or is on another tile.
pub spec fn slid_toward(low: Corner, before: Palace, after: Palace) -> Bool {
  after.furniture.size == before.furniture.size and every i, was in before.furniture {
    now = after.furniture[i]
    now.piece == was.piece
      and now.home == was.home
      and now.has_slid == (was.has_slid or now.tile != was.tile)
      and (now.tile.column - was.tile.column).abs() <= 1
      and (now.tile.row - was.tile.row).abs() <= 1
      and steps_between(now.tile, low.tile()) <= steps_between(was.tile, low.tile())
  }
}

// If the tile ahead of a loose piece was free, that piece or another has slid onto it.
pub spec fn loose_pieces_moved(low: Corner, degrees: Int, before: Palace, after: Palace) -> Bool {
  every item in before.furniture {
    way = toward(item.tile, low.tile())
    if degrees > item.piece.grip and before.is_free(way) { not after.is_free(way) }
  }
}

spec fn steps_between(a: Tile, b: Tile) -> Int {
  (a.column - b.column).abs() + (a.row - b.row).abs()
}

// The next tile on the straightest way to a goal.
spec fn toward(from: Tile, goal: Tile) -> Tile {
  Tile {
    column: max(from.column - 1, min(from.column + 1, goal.column)),
    row: max(from.row - 1, min(from.row + 1, goal.row)),
  }
}

fn Palace.slide(edit self, index: Int, goal: Tile) {
  require 0 <= index < @furniture.size

  from = copy @furniture[index].tile
  column = Column(step(from.column, goal.column))
  row = Row(step(from.row, goal.row))
  ways = [Tile { column, row }, Tile { ..from, column }, Tile { ..from, row }]
  tile = ways.first_where(way => @is_free(way)) else return
  @furniture[index] = Furnishing { ..@furniture[index], tile, has_slid: true }
}

fn step(from: Size, goal: Size) -> Int { from + (goal - from).clamp(-1, 1) }
