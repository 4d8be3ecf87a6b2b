import ../rules/goose { Goose }
import ../rules/journey { Journey }
import ../rules/keeper
import ../rules/season { Residence }

test "a piece is marked as sliding just if the first league takes it to another tile" (
  seed: u32,
  residence: Residence,
  moves: List<(Goose, Rope)>,
) {
  var summer = keeper.plainly_kept(seed, residence)
  for (goose, rope) in moves { summer.give_rope(goose, rope) }
  var flight = summer.departure()
  marked = about_to_slide(flight)
  flight.advance()
  for i, item in summer.departure().palace.furniture {
    expect marked.has(item.piece) == (flight.palace.furniture[i].tile != item.tile)
  }
}

test "at a halt, a piece isn't marked just for having slid before" {
  flight = copy Journey(keeper.plainly_kept(1, :lodge).departure()).at(40)
  expect flight.palace.furniture.count(item => item.has_slid) == 6
  expect about_to_slide(flight.after_halt(flight.rigging)) == [:trolley]
}
