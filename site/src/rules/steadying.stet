// The one swap of ropes that does the most for a palace that's hanging badly.
must not panic

import ./flight { Flight }
import ./palace { safe_sag }
import ./rigging { Swap, rope_count }

fn worst_sag(flight: Flight) -> Int { flight.sag(flight.lowest_corner()) }

// It's none for a swap that would part two mates.
fn sag_after(flight: Flight, swap: Swap) -> Int? {
  worst_sag(Flight { ..flight, rigging: try flight.rigging.swapped(swap) })
}

// It's none if no corner is weak, or no swap would leave the lowest corner less low. In a tie, the
// swap with the lower ropes wins.
pub fn best_swap(flight: Flight) -> Swap? {
  var best: Swap? = none, least = worst_sag(flight)
  if least <= safe_sag { return none }
  for first in 0..rope_count {
    for second in first + 1..rope_count {
      swap = Swap { first, second }
      sag = sag_after(flight, swap) else continue
      if sag < least { (best, least) = (swap, sag) }
    }
  }

  best
}
