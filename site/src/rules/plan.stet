// The keeper's plan of outings, and where it leads.
must not panic

import json { Json }
import ./goose { Goose, flock_size }
import ./season { Season, Week, WeeksPassed, weeks }
import ./training { Bird, Flock, Outing, Session }

// A gosling fledges after this many weeks with a parent in the nursery.
pub const weeks_to_fledge = 4

pub type Row = List<Outing> where it.size == weeks
pub type Rows = List<Row> where it.size == flock_size

pub data Plan { outings: Rows = List.filled(flock_size, List.filled(weeks, Outing.rest)) }

pub Plan is Json

pub fn Plan.at(self, goose: Goose, week: Week) -> Outing { @outings[Int(goose)][week] }

// Only a parent has any business in the nursery.
pub fn suits(goose: Goose, outing: Outing) -> Bool {
  spec is_parent = any young: Goose {
    young.parents() is some((a, b)) and (goose == a or goose == b)
  }

  claim result == (outing != :nursery or is_parent)

  outing != :nursery or goose.gosling() is not none
}

// In how many of the first `passed` weeks a parent stays with a gosling. Two at once count as one.
pub fn Plan.care(self, gosling: Goose, passed: Int) -> Int {
  claim result == weeks_tended(self, gosling, passed)

  (mother, father) = gosling.parents() else return 0
  var count = 0
  for week in 0..min(passed, weeks) {
    if @at(mother, week) == :nursery or @at(father, week) == :nursery { count += 1 }
  }

  count
}

spec fn weeks_tended(plan: Plan, gosling: Goose, passed: Int) -> Int {
  (mother, father) = gosling.parents() else return 0
  range_list(0, passed.clamp(0, 12))
    .count(week => plan.at(mother, week) == :nursery or plan.at(father, week) == :nursery)
}

pub spec fn has_fledged(plan: Plan, goose: Goose, passed: Int) -> Bool {
  goose.parents() is none or weeks_tended(plan, goose, passed) >= 4
}

pub fn Plan.can_fly(self, goose: Goose, passed: Int) -> Bool {
  claim result == has_fledged(self, goose, passed)

  not goose.is_gosling() or @care(goose, passed) >= weeks_to_fledge
}

// What a goose really does in a week. A gosling stays in the nest until it has fledged, whatever
// has been planned for it.
pub fn Plan.outing(self, goose: Goose, week: Week) -> Outing? {
  if @can_fly(goose, week) { @at(goose, week) } else { none }
}

pub fn Plan.is_with_mate(self, goose: Goose, week: Week) -> Bool {
  goose.mate() is some(mate) and @at(mate, week) == @at(goose, week)
}

// The flock at the start of each week, and last on the day of departure.
pub type Timeline = List<Flock> where it.size == weeks + 1

// A goose after the first `done` weeks of a plan. Nothing changes a gosling in the nest, and a bird
// has company only if its mate is on the same outing.
pub spec fn condition(
  plan: Plan,
  season: Season,
  passed: WeeksPassed,
  goose: Goose,
  done: WeeksPassed,
) -> Bird {
  decreases done

  if done == 0 { return season.flock[Int(goose)] }
  week = done - 1
  bird = condition(plan, season, passed, goose, week)
  if not has_fledged(plan, goose, week) { return bird }
  outing = plan.at(goose, week)
  is_with_mate = goose.mate() is some(mate) and plan.at(mate, week) == outing
  bird.after(Session { outing, weather: season.forecast(week, passed) else :fair, is_with_mate })
}

// Weather that can't be told yet is taken to be fair.
pub fn Plan.timeline(self, season: Season, passed: WeeksPassed) -> Timeline {
  claim every done, flock in result {
    every goose: Goose {
      flock[Int(goose)] == condition(self, season, passed, goose, done)
    }
  }

  var timeline: List<Flock> = [season.flock]
  for week in 0..weeks {
    weather = season.forecast(week, passed) else :fair
    var flock = copy timeline[week]
    for at, goose in Goose.all {
      invariant every other: Goose {
        flock[Int(other)]
          == condition(self, season, passed, other, if Int(other) < at { week + 1 } else { week })
      }

      outing = @outing(goose, week) else continue
      session = Session { outing, weather, is_with_mate: @is_with_mate(goose, week) }
      flock[Int(goose)] = flock[Int(goose)].after(session)
    }

    timeline.push(flock)
  }

  timeline
}

pub spec fn agree_before(a: Plan, b: Plan, passed: WeeksPassed) -> Bool {
  every goose: Goose {
    every week in 0..passed { a.at(goose, week) == b.at(goose, week) }
  }
}

// The weeks that have been played keep their result, however the rest are planned and however much
// more of the weather becomes known.
pub proof fn the_past_stands(
  season: Season,
  plan: Plan,
  passed: WeeksPassed,
  replanned: Plan,
  later: WeeksPassed,
  goose: Goose,
  done: WeeksPassed,
) {
  require done <= passed <= later and agree_before(plan, replanned, passed)
  claim condition(replanned, season, later, goose, done)
    == condition(plan, season, passed, goose, done)

  if done > 0 {
    prove weeks_tended(replanned, goose, done - 1) == weeks_tended(plan, goose, done - 1)
    the_past_stands(season, plan, passed, replanned, later, goose, done - 1)
  }
}

// Whether a goose begins a week of practice overtired, and so gets little from it.
pub fn Plan.is_wasted(self, timeline: Timeline, goose: Goose, week: Week) -> Bool {
  @at(goose, week).gain > 0 and timeline[week][Int(goose)].is_overtired()
}
