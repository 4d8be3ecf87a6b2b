// The keeper's plan of outings, and where it leads.
must not panic

import json { Json }
import ./goose { Goose, flock_size }
import ./season { Season, Week, WeeksPassed, weeks }
import ./training { Flock, Outing, Session }

// A gosling fledges after this many weeks with a parent in the nursery.
pub const weeks_to_fledge = 4

pub type Row = List<Outing> where it.size == weeks
pub type Rows = List<Row> where it.size == flock_size

pub data Plan { outings: Rows = List.filled(flock_size, List.filled(weeks, Outing.rest)) }

pub Plan is Json

pub fn Plan.at(self, goose: Goose, week: Week) -> Outing { @outings[Int(goose)][week] }

// Only a parent has any business in the nursery.
pub fn suits(goose: Goose, outing: Outing) -> Bool {
  outing != :nursery or goose.gosling() is not none
}

// In how many of the first `passed` weeks a parent stays with a gosling. Two at once count as one.
pub fn Plan.care(self, gosling: Goose, passed: Int) -> Int {
  (mother, father) = gosling.parents() else return 0
  var count = 0
  for week in 0..min(passed, weeks) {
    if @at(mother, week) == :nursery or @at(father, week) == :nursery { count += 1 }
  }

  count
}

pub fn Plan.can_fly(self, goose: Goose, passed: Int) -> Bool {
  not goose.is_gosling() or @care(goose, passed) >= weeks_to_fledge
}

// What a goose really does in a week. A gosling stays in the nest until it has fledged, whatever
// has been planned for it.
pub fn Plan.outing(self, goose: Goose, week: Week) -> Outing? {
  if @can_fly(goose, week) { @at(goose, week) } else { none }
}

pub fn Plan.is_with_mate(self, goose: Goose, week: Week) -> Bool {
  goose.mate() is some(mate) and @at(mate, week) == @at(goose, week)
}

// The flock at the start of each week, and last on the day of departure.
pub type Timeline = List<Flock> where it.size == weeks + 1

// Weather that can't be told yet is taken to be fair.
pub fn Plan.timeline(self, season: Season, passed: WeeksPassed) -> Timeline {
  var timeline: List<Flock> = [season.flock]
  for week in 0..weeks {
    weather = season.forecast(week, passed) else :fair
    var flock = copy timeline[week]
    for goose in Goose.all {
      outing = @outing(goose, week) else continue
      session = Session { outing, weather, is_with_mate: @is_with_mate(goose, week) }
      flock[Int(goose)] = flock[Int(goose)].after(session)
    }

    timeline.push(flock)
  }

  timeline
}

// Whether a goose begins a week of practice overtired, and so gets little from it.
pub fn Plan.is_wasted(self, timeline: Timeline, goose: Goose, week: Week) -> Bool {
  @at(goose, week).gain > 0 and timeline[week][Int(goose)].is_overtired()
}
