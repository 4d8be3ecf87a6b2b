import json
import ./fixtures { drawn }
import ./goose { Goose }
import ./keeper
import ./palace { Corner }
import ./rigging { Rigging, Rope }
import ./season { Residence }

fn on_lawn(seed: u32) -> Flight { keeper.plainly_kept(seed, :lodge).departure() }

// The ropes are counted from 1, as they are on the page.
fn numbers(swap: Swap?) -> (Int, Int)? { swap.map(it => (it.first + 1, it.second + 1)) }

fn lowest(flight: Flight) -> Int {
  Corner.all.map(corner => flight.sag(corner)).max() else never
}

// Every swap, with how low it leaves the lowest corner, which is none if it parts two mates. The
// ropes are read as a save would be, so it's their own rules that refuse them.
fn trials(flight: Flight) -> List<(Int?, Int, Int)> {
  var found = List<(Int?, Int, Int)>()
  for a in 1..=12 {
    for b in a + 1..=12 {
      var names = flight.rigging.holders.map(holder => json.encode(holder))
      names.swap(a - 1, b - 1)
      ropes = json.try_decode<Rigging>(`{"holders":[` + names.join(",") + "]}")
      found.push((ropes.map(rigging => lowest(Flight { ..flight, rigging })), a, b))
    }
  }

  found
}

fn slow_best(flight: Flight) -> (Int, Int)? {
  (sag, a, b) = try trials(flight).filter_map(((sag, a, b)) => (try sag, a, b)).min()
  if lowest(flight) > 6 and sag < lowest(flight) { (a, b) } else { none }
}

test "the swap is the best of all that keep mates together" (
  seed: u32,
  residence: Residence,
  moves: List<(Goose, Rope)>,
  resting: List<Goose>,
) {
  var flight = keeper.plainly_kept(seed, residence).departure()
  for goose in resting { flight.rigging.release(goose) }
  for (goose, rope) in moves { flight.rigging.seat_keeping_crew(goose, rope) }
  expect numbers(best_swap(flight)) == slow_best(flight)
}

test "of 120 plain summers, 57 hang badly, and each gets its best swap" {
  flights = List.filled_by(120, i => on_lawn(u32(i + 1)))
  expect flights.count(flight => lowest(flight) > 6) == 57
  for flight in flights { expect numbers(best_swap(flight)) == slow_best(flight) }
}

test "in a tie, the swap with the lowest-numbered rope wins" {
  expect trials(on_lawn(55)).filter(((sag, _, _)) => sag == 2) == [(2, 6, 12), (2, 9, 12)]
  expect numbers(best_swap(on_lawn(55))) == (6, 12)
}

test "in a tie between swaps of the same rope, the one whose other rope is lowest wins" {
  expect trials(on_lawn(892)).filter(((sag, _, _)) => sag == 4) == [(4, 3, 10), (4, 3, 11)]
  expect numbers(best_swap(on_lawn(892))) == (3, 10)
}

test "mates aren't parted, even where that would steady the palace most" {
  // In summer 1, Digby on rope 12 would leave 1°, but he has to stay beside Clover.
  expect numbers(best_swap(on_lawn(1))) == (3, 12)

  // In summer 71, Agatha crosses to Barnaby's other side.
  expect numbers(best_swap(on_lawn(71))) == (1, 3)
}

test "there's no swap for a corner that's just 6° low, for no crew, or if none would help" {
  expect on_lawn(9).sag(:bell) == 6 and best_swap(on_lawn(9)) is none
  expect best_swap(Flight { ..on_lawn(3), rigging: Rigging() }) is none
  alone = Flight { ..on_lawn(3), rigging: drawn("..........H.") }
  expect lowest(alone) == 30 and best_swap(alone) is none
}
