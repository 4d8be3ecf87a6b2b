// How the playback's position maps onto a journey. The position counts leagues, and runs on while
// the palace lifts off before each leg and lands after it.
import ../rules/flight { Flight }
import ../rules/journey { Journey }

pub const lift_off = 4.0
pub const landing = 7.0

// The leagues from one take-off to the next landing. `delay` is the time that earlier halts took.
pub data Leg { from: Int = 0, to: Int = 0, delay: F64 = 0.0 }

fn legs_of(journey: Journey) -> List<Leg> {
  var legs = List<Leg>(), leg = Leg { to: journey.leagues() }
  for league in 0..=journey.leagues() {
    if journey.choice_at(league) is not :took_off(_) { continue }
    legs.push(Leg { ..leg, to: league })
    leg = Leg { ..leg, from: league, delay: leg.delay + landing + lift_off }
  }

  legs + [leg]
}

pub fn leg_at(journey: Journey, position: F64) -> Leg {
  legs = legs_of(journey)
  legs.last_where(leg => position >= F64(leg.from) + leg.delay - lift_off) else legs[0]
}

// When a league has just been flown, which is before any halt there.
pub fn position_of(journey: Journey, league: Int) -> F64 {
  F64(league) + (legs_of(journey).last_where(leg => leg.from < league)?.delay else 0.0)
}

// At an open choice the palace stays in the air.
pub fn end_of(journey: Journey) -> F64 {
  last = leg_at(journey, F64.max_value())
  F64(last.to) + last.delay + (if journey.choice_at(last.to) == :open { 0.0 } else { landing })
}

// The flight at a league of this leg, or else at the nearer of its ends.
pub fn Leg.flight_at(self, journey: Journey, league: Int) -> Flight {
  if league <= @from or @from == @to {
    journey.leaving(@from)
  } else {
    journey.at(min(league, @to))
  }
}
