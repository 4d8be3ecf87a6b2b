// What's wrong with the ropes, most pressing first.
must not panic

import ./flight { Flight, Ground, spent_at }
import ./goose { Goose }
import ./palace { Corner, safe_sag }
import ./route

pub type Fault =
  | no_crew
  | too_heavy(first_unused: Goose?)
  | unused(Goose)
  | weak_corner(Corner, degrees: Int)
  | overloaded(Goose, league: Int)
  | risky_corner(Corner, degrees: Int)

// `flight` is about to set out, from the lawn or from a halt.
pub fn faults(flight: Flight, fliers: [Goose]) -> List<Fault> {
  // The keeper is asked about the first fault, so a palace that won't lift is never passed over.
  claim if flight.league < route.length {
    (flight.status() == :grounded) == (result.first() is some(:no_crew | :too_heavy(_)))
  }

  claim (result.first() == :no_crew) == every goose: Goose { not flight.rigging.has(goose) }

  // Loads and corners are no concern of a palace that stays on the ground.
  claim if flight.status() == :grounded { result.size == 1 }
  claim if result.first() is some(:too_heavy(named)) {
    named == fliers.first_where(goose => not flight.rigging.has(goose))
  }

  if flight.rigging.crew().is_empty() { return [:no_crew] }
  unused = fliers.filter(goose => not flight.rigging.has(goose))
  if flight.status() == :grounded { return [:too_heavy(unused.first())] }

  var faults = unused.map(goose => Fault.unused(goose))
  low = flight.lowest_corner()
  degrees = flight.sag(low)
  if degrees > safe_sag { faults.push(:weak_corner(low, degrees)) }
  if first_spent(flight) is some((league, goose)) { faults.push(:overloaded(goose, league)) }
  if corner_at_risk(flight) is some(corner) {
    sag = flight.sag(corner)
    if safe_sag - route.squall_degrees < sag <= safe_sag { faults.push(:risky_corner(corner, sag)) }
  }

  faults
}

// The advice tells the first fault. At a halt, how far a goose will get decides whether to halt
// again, so there it tells of too heavy a load as well.
pub fn told_in_advice(found: [Fault], ground: Ground) -> List<Fault> {
  claim result.first() == found.first()
  claim if ground == :lawn { result.size <= 1 }
  claim every fault: Fault {
    result.has(fault)
      == (found.first() == fault
        or (ground == :halt and found.has(fault) and fault is :overloaded(_, _)))
  }

  first = found.first() else return []
  [first] + found[1..].filter(fault => ground == :halt and fault is :overloaded(_, _))
}

// From the lawn, a squall might press any corner. At a halt the keeper has been told which.
fn corner_at_risk(flight: Flight) -> Corner? {
  match flight.ground() {
    :lawn => flight.lowest_corner()
    :halt => flight.squall_ahead()?.corner
  }
}

fn first_spent(flight: Flight) -> (Int, Goose)? {
  flight.rigging.crew()
    .filter_map(
      goose => spent_at(flight.bird(goose), flight.load_of(goose), from: flight.league)
        .map(league => (Int(league), goose))
    )
    .min_by(((league, _)) => league)
}
