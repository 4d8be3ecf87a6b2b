import ./flight { Flight }
import ./journey { Journey }
import ./keeper
import ./rigging
import ./season { Residence }

test "ropes that pass inspection win every crown in still air, and others don't" (
  seed: u32,
  residence: Residence,
  moves: List<(Goose, rigging.Rope)>,
) {
  var summer = keeper.plainly_kept(seed, residence)
  for (goose, rope) in moves { summer.give_rope(goose, rope) }
  summer.fill_ropes()
  journey = Journey(Flight { ..summer.departure(), squalls: [] })
  expect faults(summer).all(fault => fault is :risky_corner(_, _)) == (journey.crowns() == 3)
}
