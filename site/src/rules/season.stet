// What a summer deals the keeper: the birds' natures, the weather, the furniture and the squalls.
must not panic

import json { Json }
import random { Rng }
import ./goose { Goose }
import ./palace { Corner, Palace, Piece, Tile }
import ./route { League, Squall }
import ./training { Bird, Flock, Nature, Weather }

pub const weeks = 12

pub type Week = Int where 0 <= it < weeks
pub type WeeksPassed = Int where 0 <= it <= weeks

// The keeper can tell the weather for this many weeks, counting the present one.
pub const weeks_of_forecast = 3

// The choice of palace sets how hard the game is. `shell` is its weight when it's empty.
pub table Residence | title: Str      | shell: u16 {
  lodge             | "Little Lodge"  | 560
  pavilion          | "Rose Pavilion" | 640
  folly             | "Marble Folly"  | 710
}

pub Residence is Json

// The Queen moves these in once the given number of weeks have passed.
pub table Whim | piece: Piece | week: Int {
  music        | :piano       | 4
  bathing      | :bath        | 8
}

pub type Season {
  residence: Residence,
  pub readonly flock: Flock,
  pub readonly squalls: List<Squall>,
  weather: List<Weather>,
  places: List<Tile>,
}
  claim @weather.size == weeks
  // There are two squalls. Each blows itself out before the next, or before the route ends.
  claim @squalls.size == 2
    and 0 < @squalls[0].start
    and @squalls[0].start + route.squall_leagues <= @squalls[1].start
    and @squalls[1].start + route.squall_leagues <= route.length
  // Each piece has a place of its own.
  claim @places.size == Piece.all.size and @places.all_distinct(tile => tile)

// The same seed always gives the same season.
pub fn Season.new(seed: u32, residence: Residence) -> Season {
  var rng = random.new(seed)
  Season {
    residence,
    flock: deal_flock(edit rng),
    squalls: [deal_squall(edit rng, 22), deal_squall(edit rng, 62)],
    weather: deal_weather(edit rng),
    places: deal_places(edit rng),
  }
}

fn deal_flock(edit rng: Rng) -> Flock {
  var natures: List<Nature> = [
    :steady, :steady, :fiery, :fiery, :springy, :dogged, :dogged, :veteran,
  ]
  rng.shuffle(edit natures)
  var flock = List<Bird>()
  for goose in Goose.all {
    nature = if goose.is_gosling() { Nature.young } else { natures.pop() else never }

    flock.push(Bird { nature })
  }

  flock
}

fn deal_squall(edit rng: Rng, earliest: League) -> Squall {
  require earliest + 12 <= route.length

  Squall { start: earliest + rng.below(12), corner: Corner.all[rng.below(Corner.all.size)] }
}

// Every summer has the same weather in another order, and begins with a fair week.
fn deal_weather(edit rng: Rng) -> List<Weather> {
  var rest: List<Weather> = [:breezy, :breezy, :rainy, :rainy, :scorching, :scorching]
  rest.grow_by(weeks - 1 - rest.size, :fair)
  rng.shuffle(edit rest)
  [Weather.fair] + rest
}

// The pieces stand on alternate tiles, which leaves room to see them, and never in a corner.
const stands: List<Tile> = List
  .filled_by(palace.columns * palace.rows, i => Tile {
    column: i % palace.columns,
    row: i / palace.columns,
  })
  .filter(tile => (tile.column + tile.row) % 2 == 1)

fn deal_places(edit rng: Rng) -> List<Tile> {
  claim result.size == Piece.all.size and result.all_distinct(tile => tile)

  rng.sample(stands, Piece.all.size)
}

// The weather in a week, if it can be told once `passed` weeks have gone by.
pub fn Season.forecast(self, week: Week, passed: WeeksPassed) -> Weather? {
  // It's never wrong, and it reaches the present week and the two after it.
  claim if result is some(told) { told == @weather[week] }
  claim (result is not none) == (week <= passed + 2)

  if week < passed + weeks_of_forecast { @weather[week] } else { none }
}

// The palace as it stands once `passed` weeks have gone by.
pub fn Season.palace(self, passed: WeeksPassed) -> Palace {
  claim result.shell == @residence.shell and result.furniture.all(item => not item.has_slid)
  claim result.halts == 0 and result.furniture.all(item => item.home == item.tile)
  claim if passed == weeks { result.furniture.map(item => item.piece) == Piece.all }

  var palace = Palace(@residence.shell)
  for i, piece in Piece.all {
    is_to_come = Whim.all.any(whim => whim.piece == piece and whim.week > passed)

    // allow(slow-guard): it looks at eight pieces at most.
    if not is_to_come { palace.furnish(piece, @places[i]) }
  }

  palace
}

test "the piano comes in July and the bath in August" (seed: u32) {
  season = Season(seed, :lodge)
  expect [0, 3, 4, 7, 8, 12].map(passed => season.palace(passed).weight())
    == [735, 735, 795, 795, 840, 840]
}

test "the forecast reaches three weeks ahead" (seed: u32) {
  season = Season(seed, :lodge)
  expect season.forecast(0, 0) == :fair
  expect season.forecast(6, 4) is not none and season.forecast(7, 4) is none
}

test "every summer deals the same natures and weather, to a flock that starts fresh" (seed: u32) {
  season = Season(seed, :lodge)
  expect Nature.all.map(nature => season.flock.count(bird => bird.nature == nature))
    == [2, 2, 1, 2, 1, 3]
  expect Goose.all.all(goose => goose.is_gosling() == (season.flock[Int(goose)].nature == :young))
  expect season.flock.all(bird => bird.earned == 0 and bird.tiredness == 0)
  expect Weather.all.map(kind => season.weather.count(week => week == kind)) == [6, 2, 2, 2]
}

test "two summers differ in their natures, weather, furniture and squalls" {
  (one, other) = (Season(1, :lodge), Season(2, :lodge))
  expect one.flock != other.flock and one.weather != other.weather
  expect one.places != other.places and one.squalls != other.squalls
}
