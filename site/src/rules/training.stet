// What a week does to one bird. Practice adds a little strength and a lot of tiredness, and both
// fade, but tiredness fades much faster.
must not panic

import json { Json }
import ./goose { flock_size }

// Strength is kept in thousandths of a pound, and tiredness in thousandths of a percent, so that
// small changes aren't rounded away.
pub const fine = 1000
pub const spent = 100 * fine

// A bird that starts a week more tired than this gets only a fifth of the good of it.
pub const overtired = 50 * fine

pub type Tiredness = Int where 0 <= it <= spent

// However long a bird trained, it would forget as fast as it learned before it had earned this
// much. `Bird.after` is proved to stay under it.
const most_earned = 650 * fine

pub type Earned = Int where 0 <= it <= most_earned

pub const least_strength = 40 * fine
pub const most_strength = 100 * fine + most_earned

pub type Strength = Int where least_strength <= it <= most_strength

// `gain` is in pounds of strength and `effort` in percent of tiredness, for a steady bird.
pub table Outing | title: Str | gain: Int | effort: Int {
  rest           | "Rest"     | 0         | 0
  paddle         | "Paddle"   | 3         | 10
  laps           | "Laps"     | 6         | 24
  haul           | "Haul"     | 10        | 44
  nursery        | "Nursery"  | 0         | 6
}

pub Outing is Json

// `natural` is the pounds that a bird can lift untrained. `learns` and `tires` are percentages of
// an outing's gain and effort. Each week it sheds `recovers` percent of its tiredness, and
// `forgets` percent of the strength that it has earned.
pub table Nature | title: Str | natural: Int | learns: Int | tires: Int | recovers: Int
    | forgets: Int {
  steady  | "Steady"  | 72 | 100 | 100 | 45 | 5
  fiery   | "Fiery"   | 64 | 140 | 130 | 45 | 7
  springy | "Springy" | 66 | 100 | 100 | 65 | 11
  dogged  | "Dogged"  | 76 | 85  | 70  | 27 | 3
  veteran | "Veteran" | 92 | 55  | 100 | 33 | 3
  young   | "Young"   | 42 | 150 | 110 | 55 | 6
}

// These are percentages of an outing's gain and effort too.
pub table Weather | title: Str | gain: Int | effort: Int {
  fair            | "Fair"     | 100       | 100
  breezy          | "Breezy"   | 130       | 100
  rainy           | "Rainy"    | 60        | 100
  scorching       | "Heatwave" | 100       | 150
}

// Mates who go on the same outing feel only this percentage of its effort.
const effort_together = 80

// One bird's week.
pub data Session { outing: Outing, weather: Weather = :fair, is_with_mate: Bool = false }

pub data Bird { nature: Nature, earned: Earned = 0, tiredness: Tiredness = 0 }

// In thousandths of a pound.
pub fn Bird.strength(self) -> Strength { @nature.natural * fine + @earned }

pub fn Bird.is_overtired(self) -> Bool { @tiredness > overtired }

fn Bird.gain_from(self, session: Session) -> Int {
  full = session.outing.gain * fine * @nature.learns / 100 * session.weather.gain / 100
  if @is_overtired() { full / 5 } else { full }
}

fn Bird.effort_of(self, session: Session) -> Int {
  alone = session.outing.effort * fine * @nature.tires / 100 * session.weather.effort / 100
  if session.is_with_mate { alone * effort_together / 100 } else { alone }
}

pub fn Bird.after(self, session: Session) -> Bird {
  spec gain = session.outing.gain * 10 * @nature.learns * session.weather.gain / 100
  spec effort = session.outing.effort * 10 * @nature.tires * session.weather.effort / 100
  claim result.nature == @nature
  claim result.earned - @earned * (100 - @nature.forgets) / 100
    == if @tiredness > 50_000 { gain / 5 } else { gain }
  claim result.tiredness == min(
    100_000,
    @tiredness * (100 - @nature.recovers) / 100
      + (if session.is_with_mate { effort * 4 / 5 } else { effort }),
  )

  Bird {
    nature: @nature,
    earned: @earned * (100 - @nature.forgets) / 100 + @gain_from(session),
    tiredness: min(spent, @tiredness * (100 - @nature.recovers) / 100 + @effort_of(session)),
  }
}

// A halt takes away half as much tiredness as a week of rest would, give or take rounding.
pub fn Bird.after_halt(self) -> Bird {
  spec shed_in_a_week = @tiredness - @after(Session { outing: :rest }).tiredness
  claim 0 <= 2 * (@tiredness - result.tiredness) - shed_in_a_week <= 1
  claim result.nature == @nature and result.earned == @earned
  claim result.tiredness <= @tiredness and result.tiredness < spent

  Bird { ..self, tiredness: @tiredness * (200 - @nature.recovers) / 200 }
}

// Next to a week of rest, practice always leaves a bird stronger. It also adds more points of
// tiredness than pounds of strength, unless the bird is completely spent.
pub proof fn practice_tires_faster_than_it_strengthens(bird: Bird, session: Session) {
  require session.outing is :paddle | :laps | :haul

  spec rested = bird.after(Session { outing: :rest })
  spec trained = bird.after(session)
  claim trained.earned > rested.earned
  claim trained.tiredness == spent
    or trained.tiredness - rested.tiredness > trained.earned - rested.earned
}

// Sharing an outing with its mate takes a fifth off what it costs a bird, and nothing off what the
// bird gains.
pub proof fn company_takes_a_fifth_off(bird: Bird, outing: Outing, weather: Weather) {
  spec rested = bird.after(Session { outing: :rest })
  spec alone = bird.after(Session { outing, weather })
  spec together = bird.after(Session { outing, weather, is_with_mate: true })
  claim together.earned == alone.earned and together.tiredness <= alone.tiredness
  claim alone.tiredness == spent
    or together.tiredness - rested.tiredness == (alone.tiredness - rested.tiredness) * 4 / 5
}

// Whatever the weather, a week of rest takes away at least a quarter of a bird's tiredness, and at
// most an eighth of the strength that it has earned, give or take a thousandth of a pound.
pub proof fn tiredness_fades_first(bird: Bird, session: Session) {
  require session.outing == :rest

  spec rested = bird.after(session)
  claim rested.tiredness * 4 <= bird.tiredness * 3
  claim bird.earned * 7 <= (rested.earned + 1) * 8 and rested.earned <= bird.earned
}

// Rounds a strength or a weight to whole pounds, or a tiredness to a whole percent.
pub fn rounded(amount: Size) -> Int { (amount + fine / 2) / fine }

// Every goose's condition, in the order of `Goose.all`.
pub type Flock = List<Bird> where it.size == flock_size
