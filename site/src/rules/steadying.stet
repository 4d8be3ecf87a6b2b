// The one swap of ropes that does the most for a palace that's hanging badly.
must not panic

import ./flight { Flight }
import ./palace { Corner, safe_sag }
import ./rigging { Rope, Swap, rope_count }

fn worst_sag(flight: Flight) -> Int {
  claim every corner: Corner { flight.sag(corner) <= result }
  claim any corner: Corner { flight.sag(corner) == result }

  flight.sag(flight.lowest_corner())
}

// It's none for a swap that would part two mates.
fn sag_after(flight: Flight, swap: Swap) -> Int? {
  claim match flight.rigging.swapped(swap) {
    some(rigging) => result == worst_sag(Flight { ..flight, rigging })
    none => result is none
  }

  worst_sag(Flight { ..flight, rigging: try flight.rigging.swapped(swap) })
}

spec fn helps(flight: Flight, swap: Swap) -> Bool {
  sag_after(flight, swap) is some(sag) and sag < worst_sag(flight)
}

spec fn beats(flight: Flight, one: Swap, other: Swap) -> Bool {
  sag_after(flight, one) is some(sag)
    and sag_after(flight, other) is some(rival)
    and (sag, one.first, one.second) < (rival, other.first, other.second)
}

// The search has tried the swaps that come before these two ropes, and `best` leaves `least`.
spec fn is_best_before(flight: Flight, first: Int, second: Int, best: Swap?, least: Int) -> Bool {
  if best is some(swap) {
    (swap.first, swap.second) < (first, second)
      and sag_after(flight, swap) == least
      and helps(flight, swap)
      and every other: Swap {
        (other.first, other.second) >= (first, second) or not beats(flight, other, swap)
      }
  } else {
    least == worst_sag(flight) and every other: Swap {
      (other.first, other.second) >= (first, second) or not helps(flight, other)
    }
  }
}

// It's none if no corner is weak, or no swap would leave the lowest corner less low. In a tie, the
// swap with the lower ropes wins.
pub fn best_swap(flight: Flight) -> Swap? {
  claim (result is not none) == (worst_sag(flight) > 6 and any swap: Swap { helps(flight, swap) })
  claim if result is some(swap) {
    helps(flight, swap) and every other: Swap { not beats(flight, other, swap) }
  }

  var best: Swap? = none, least = worst_sag(flight)
  if least <= safe_sag { return none }
  for first in 0..rope_count {
    for second in first + 1..rope_count {
      invariant is_best_before(flight, first, second, best, least)

      swap = Swap { first, second }
      sag = sag_after(flight, swap) else continue
      if sag < least { (best, least) = (swap, sag) }
    }
  }

  best
}

// What must hold of a press. Exactly two ropes change, the same geese have ropes, and every corner
// is less low than the lowest was.
pub spec fn is_steadied(before: Flight, swap: Swap, after: Flight) -> Bool {
  changes_two = every rope: Rope {
    (after.rigging.holders[rope] != before.rigging.holders[rope])
      == (rope == swap.first or rope == swap.second)
  }

  changes_two
    and rigging.is_swap(before.rigging, swap, after.rigging)
    and rigging.same_crew(before.rigging, after.rigging)
    and after == Flight { ..before, rigging: after.rigging }
    and worst_sag(after) < worst_sag(before)
}
