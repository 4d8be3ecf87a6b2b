// Finding an empty rope for a goose that has none.
part of rigging

// Gives a goose a rope that has room for it, unless it has one or there's none. It starts from the
// ends of the gaps, since a pair in the middle of one could leave no room for the next pair.
pub fn Rigging.seat_if_room(edit self, goose: Goose) {
  claim keeps_places(old self, self)
  claim adds_only(goose, old self, self)

  ropes = List.filled_by(rope_count, rope => Rope(rope))
  @seat_if_room_among(goose, ropes.sorted_by(rope => @has_no_neighbor(rope)))
}

fn Rigging.has_no_neighbor(self, rope: Rope) -> Bool {
  @holders[previous(rope)] is none and @holders[next(rope)] is none
}

// Gives a goose the first of these ropes that has room for it, unless it has one.
fn Rigging.seat_if_room_among(edit self, goose: Goose, ropes: [Rope]) {
  claim is_seated_among(old self, self, goose, ropes)

  for i, rope in ropes {
    invariant is_seated_among(old self, self, goose, ropes[..i])

    if not @has(goose) and @has_room(goose, rope) { @seat_by_unseating(goose, rope) }
  }
}

// Nobody has changed but a goose that had no rope and its mate, and it has one if any had room.
spec fn is_seated_among(before: Rigging, after: Rigging, goose: Goose, ropes: [Rope]) -> Bool {
  keeps_places(before, after)
    and adds_only(goose, before, after)
    and (every at: Rope {
      after.holders[at] == before.holders[at]
        or (is_or_follows(after.holders[at], goose) and not before.has(goose))
    })
    and (after.has(goose) or every rope in ropes { not before.has_room(goose, rope) })
}
