// What a keeper should know about a plan, most pressing first.
must not panic

import ./flight
import ./goose { Goose }
import ./plan { weeks_to_fledge }
import ./season { weeks }
import ./summer { Summer }
import ./training { fine }

// A bird that sets out more tired than this would do better for another week's rest.
const too_tired_to_start = 35 * fine

pub type Concern =
  | no_practice
  | needs_care(Goose, weeks: Int)
  | wasted_week(Goose, week: Int)
  | starts_tired(Goose)
  | idle(Goose)

// The pounds that the geese who can fly could carry all the way between them.
pub fn flock_capacity(summer: Summer) -> Int {
  flock = summer.timeline()[weeks]
  summer.fliers().sum(goose => flight.capacity(flock[Int(goose)]))
}

fn practices(summer: Summer, goose: Goose) -> Bool {
  any week in 0..weeks {
    summer.plan.outing(goose, week) is some(outing) and outing.gain > 0
  }
}

// Only what can still be mended is mentioned.
pub fn about_plan(summer: Summer) -> List<Concern> {
  if summer.passed == weeks { return [] }
  if not Goose.all.any(goose => practices(summer, goose)) { return [:no_practice] }
  timeline = summer.timeline()
  var concerns = Goose.all.filter_map(goose => lack_of_care(summer, goose))
  for goose in summer.fliers() {
    is_tired = timeline[weeks][Int(goose)].tiredness > too_tired_to_start
    could_rest_more = any week in summer.passed..weeks { summer.plan.at(goose, week) != :rest }
    if is_tired and could_rest_more { concerns.push(:starts_tired(goose)) }
  }

  for week in summer.passed..weeks {
    for goose in summer.fliers() {
      if summer.plan.is_wasted(timeline, goose, week) { concerns.push(:wasted_week(goose, week)) }
    }
  }

  for goose in summer.fliers() {
    if summer.plan.can_fly(goose, weeks - 1) and not practices(summer, goose) {
      concerns.push(:idle(goose))
    }
  }

  concerns
}

fn lack_of_care(summer: Summer, goose: Goose) -> Concern? {
  if summer.plan.can_fly(goose, weeks) or is_too_late_for(summer, goose) { return none }
  :needs_care(goose, weeks_to_fledge - summer.plan.care(goose, weeks))
}

// Whether a gosling couldn't fledge even with a parent in the nursery every week that's left.
fn is_too_late_for(summer: Summer, gosling: Goose) -> Bool {
  summer.plan.care(gosling, summer.passed) + weeks - summer.passed < weeks_to_fledge
}
