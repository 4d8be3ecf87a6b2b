// The way south.
must not panic

import ./palace { Corner }

pub const length = 100

pub type League = Int where 0 <= it <= length

// The keeper may halt at one of these, once its league has been flown.
pub table LandingPlace | league: League {
  foothills            | 40
  shore                | 60
  harbor               | 85
}

pub const most_halts = 2

pub type Halts = Int where 0 <= it <= most_halts

pub fn landing_place_at(league: Int) -> LandingPlace? {
  claim (result is not none) == (league is 40 | 60 | 85)
  claim if result is some(place) { place.league == league }

  LandingPlace.all.first_where(place => place.league == league)
}

// A region starts at the league `start`. Its `effort` is how tiring it is, as a percentage.
pub table Region | title: Str          | start: Int | effort: Int {
  meadows        | "the home meadows"  | 0          | 95
  forest         | "the Great Forest"  | 18         | 95
  peaks          | "the Gander Peaks"  | 40         | 125
  sea            | "the Narrow Sea"    | 60         | 100
  groves         | "the orange groves" | 85         | 80
}

pub fn region_at(league: Int) -> Region {
  claim every region: Region {
    region.start > league or region.start <= result.start <= league
  }

  Region.all.last_where(region => region.start <= league) else :meadows
}

expect [0, 39, 40, 100].map(region_at) == [:meadows, :forest, :peaks, :groves]

// A squall presses one corner down, and makes the flying harder, for a few leagues.
pub data Squall { start: League, corner: Corner }

pub const squall_leagues = 6
pub const squall_degrees = 3
const squall_effort = 30

spec fn is_blowing(squall: Squall, league: Int) -> Bool { 0 <= league - squall.start < 6 }

pub fn squall_at(squalls: [Squall], league: Int) -> Squall? {
  claim (result is not none) == any squall in squalls { is_blowing(squall, league) }
  claim if result is some(squall) { squalls.has(squall) and is_blowing(squall, league) }

  squalls.first_where(squall => squall.start <= league < squall.start + squall_leagues)
}

// How tiring a league is, as a percentage.
pub type Effort = Int where 80 <= it <= 155

pub fn effort_at(squalls: [Squall], league: Int) -> Effort {
  spec is_stormy = any squall in squalls { is_blowing(squall, league) }
  claim result == region_at(league).effort + (if is_stormy { 30 } else { 0 })

  region_at(league).effort + (if squall_at(squalls, league) is none { 0 } else { squall_effort })
}

test "a squall makes six leagues harder" {
  squalls = [Squall { start: 36, corner: :bell }]
  expect List.filled_by(8, i => Int(effort_at(squalls, 35 + i)))
    == [95, 125, 125, 125, 125, 155, 155, 125]
}
