import ./flight { Flight }
import ./journey { Journey }
import ./keeper
import ./rigging
import ./season { Residence }

test "ropes that pass inspection win every crown in still air, and others don't" (
  seed: u32,
  residence: Residence,
  moves: List<(Goose, rigging.Rope)>,
) {
  var summer = keeper.plainly_kept(seed, residence)
  for (goose, rope) in moves { summer.give_rope(goose, rope) }
  summer.fill_ropes()
  journey = Journey(Flight { ..summer.departure(), squalls: [] })
  expect faults(summer).all(fault => fault is :risky_corner(_, _)) == (journey.crowns() == 3)
}

test "a corner is warned of just when a squall on it would move the furniture" (
  seed: u32,
  moves: List<(Goose, rigging.Rope)>,
) {
  var summer = keeper.plainly_kept(seed, :lodge)
  for (goose, rope) in moves { summer.give_rope(goose, rope) }
  summer.fill_ropes()
  var stormy = summer.departure()
  stormy.squalls = [route.Squall { start: 0, corner: stormy.lowest_corner() }]
  stormy.advance()
  expect faults(summer).any(fault => fault is :risky_corner(_, _) | :weak_corner(_, _))
    == stormy.palace.furniture.any(item => item.has_slid)
}
