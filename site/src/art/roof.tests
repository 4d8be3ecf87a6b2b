import ../rules/goose { Goose }
import ../rules/keeper
import ../rules/season { Residence }

test "a piece is marked as sliding just if the first league takes it to another tile" (
  seed: u32,
  residence: Residence,
  moves: List<(Goose, Rope)>,
) {
  var summer = keeper.plainly_kept(seed, residence)
  for (goose, rope) in moves { summer.give_rope(goose, rope) }
  var flight = summer.departure()
  marked = about_to_slide(flight)
  flight.advance()
  for i, item in summer.departure().palace.furniture {
    expect marked.has(item.piece) == (flight.palace.furniture[i].tile != item.tile)
  }
}
