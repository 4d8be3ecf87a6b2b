import ./flight { Flight }
import ./journey { Journey }
import ./keeper
import ./rigging
import ./season { Residence }

test "ropes that pass inspection win every crown in still air, and others don't" (
  seed: u32,
  residence: Residence,
  moves: List<(Goose, rigging.Rope)>,
) {
  var summer = keeper.plainly_kept(seed, residence)
  for (goose, rope) in moves { summer.give_rope(goose, rope) }
  summer.fill_ropes()
  journey = Journey(Flight { ..summer.departure(), squalls: [] })
  expect faults(summer.departure(), summer.fliers()).all(fault => fault is :risky_corner(_, _))
    == (journey.crowns() == 3)
}

test "a corner is warned of just when a squall on it would move the furniture" (
  seed: u32,
  moves: List<(Goose, rigging.Rope)>,
) {
  var summer = keeper.plainly_kept(seed, :lodge)
  for (goose, rope) in moves { summer.give_rope(goose, rope) }
  summer.fill_ropes()
  var stormy = summer.departure()
  stormy.squalls = [route.Squall { start: 0, corner: stormy.lowest_corner() }]
  stormy.advance()
  expect faults(summer.departure(), summer.fliers())
      .any(fault => fault is :risky_corner(_, _) | :weak_corner(_, _))
    == stormy.palace.furniture.any(item => item.has_slid)
}

fn halted(seed: u32, league: Int) -> Flight {
  flight = copy Journey(keeper.plainly_kept(seed, :lodge).departure()).at(league)
  flight.after_halt(flight.rigging)
}

test "at a halt, a load is judged by the leagues that remain" {
  expect faults(halted(1, 40), Goose.all) == [:weak_corner(:ivy, 7), :overloaded(:gertrude, 82)]
}

test "at a halt, a squall is only warned of if it's still to come, and on that corner" {
  flight = halted(12, 60)
  expect faults(flight, Goose.all) == [:risky_corner(:ivy, 5)]
  expect faults(Flight { ..flight, league: 85 }, Goose.all) == []
  squalls = [route.Squall { start: 70, corner: :bell }]
  expect faults(Flight { ..flight, squalls }, Goose.all) == []
}

test "the advice tells the first fault, and at a halt a load as well" {
  found: List<Fault> = [
    :unused(:pip), :unused(:moss), :weak_corner(:ivy, 7), :overloaded(:wren, 82),
  ]
  expect told_in_advice(found, :lawn) == [:unused(:pip)]
  expect told_in_advice(found, :halt) == [:unused(:pip), :overloaded(:wren, 82)]
  expect told_in_advice(found[3..], :halt) == [:overloaded(:wren, 82)]
}
