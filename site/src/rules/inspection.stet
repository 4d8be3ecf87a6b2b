// What's wrong with the ropes, most pressing first.
must not panic

import ./flight { Flight }
import ./goose { Goose }
import ./palace { Corner, safe_sag }
import ./route

pub type Fault =
  | no_crew
  | too_heavy(first_unused: Goose?)
  | unused(Goose)
  | weak_corner(Corner, degrees: Int)
  | overloaded(Goose, league: Int)
  | risky_corner(Corner, degrees: Int)

// `departure` is about to set out, from the lawn or from a halt.
pub fn faults(departure: Flight, fliers: [Goose]) -> List<Fault> {
  // The keeper is asked about the first fault, so a palace that won't lift is never passed over.
  claim if departure.league < route.length {
    (departure.status() == :grounded) == (result.first() is some(:no_crew | :too_heavy(_)))
  }

  claim (result.first() == :no_crew) == every goose: Goose { not departure.rigging.has(goose) }

  // Loads and corners are no concern of a palace that stays on the ground.
  claim if departure.status() == :grounded { result.size == 1 }
  claim if result.first() is some(:too_heavy(named)) {
    named == fliers.first_where(goose => not departure.rigging.has(goose))
  }

  if departure.rigging.crew().is_empty() { return [:no_crew] }
  unused = fliers.filter(goose => not departure.rigging.has(goose))
  if departure.status() == :grounded { return [:too_heavy(unused.first())] }

  var faults = unused.map(goose => Fault.unused(goose))
  low = departure.lowest_corner()
  degrees = departure.sag(low)
  if degrees > safe_sag { faults.push(:weak_corner(low, degrees)) }
  if first_spent(departure) is some((league, goose)) { faults.push(:overloaded(goose, league)) }
  if corner_at_risk(departure) is some(corner) {
    sag = departure.sag(corner)
    if safe_sag - route.squall_degrees < sag <= safe_sag { faults.push(:risky_corner(corner, sag)) }
  }

  faults
}

// From the lawn, a squall might press any corner. At a halt the keeper has been told which.
fn corner_at_risk(departure: Flight) -> Corner? {
  if departure.league == 0 { departure.lowest_corner() } else { departure.squall_ahead()?.corner }
}

fn first_spent(departure: Flight) -> (Int, Goose)? {
  departure.rigging.crew()
    .filter_map(
      goose => flight.spent_at(
        departure.bird(goose),
        departure.load_of(goose),
        from: departure.league,
      ).map(league => (Int(league), goose))
    )
    .min_by(((league, _)) => league)
}
