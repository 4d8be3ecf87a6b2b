// Putting a goose on a rope of the keeper's choosing, and its mate beside it.
part of rigging

// The keeper's move, which costs nobody a rope. It's a trade if that leaves everyone one, with the
// mate on either side, and otherwise the others make room.
pub fn Rigging.seat_keeping_crew(edit self, goose: Goose, rope: Rope) {
  claim @holders[rope] == goose
  claim every other: Goose {
    @has(other) == ((old self).has(other) or is_or_follows(other, goose))
  }

  // If those in the way fit in the ropes that were left, with the mate on either side, nobody else
  // moves.
  spec clockwise = Move { before: old self, goose, rope, beside: next(rope) }
  spec counter = Move { ..clockwise, beside: previous(rope) }
  claim if clockwise.fits() or counter.fits() {
    clockwise.is_all_that_moved(self) or counter.is_all_that_moved(self)
  }

  first = @rope_for_mate(goose, rope)
  second = if first == next(rope) { previous(rope) } else { next(rope) }
  for tries, beside in [first, second] {
    invariant tries < 1 or not Move { ..clockwise, beside: first }.fits()
    invariant tries < 2 or not Move { ..clockwise, beside: second }.fits()

    var traded = copy self
    traded.trade_or_unseat(goose, rope, beside)
    if @crew().all(other => traded.has(other)) {
      self = traded
      return
    }
  }

  @release(goose)
  self = @with_room_for(goose, rope)
  @seat_by_unseating(goose, rope)
}

// Puts a goose on a rope, and its mate on a neighboring one. Any goose that's in their way is
// unseated: it loses its rope, and so does its own mate.
pub fn Rigging.seat_by_unseating(edit self, goose: Goose, rope: Rope) {
  claim @holders[rope] == goose
  claim adds_only(goose, old self, self)

  // If there's room for a goose that had no rope, nobody is disturbed.
  claim if not (old self).has(goose) and (old self).has_room(goose, rope) {
    keeps_places(old self, self)
  }

  @seat_both_by_unseating(goose, rope, @rope_for_mate(goose, rope))
}

// The same, with the mate on the rope `beside`.
fn Rigging.seat_both_by_unseating(edit self, goose: Goose, rope: Rope, beside: Rope) {
  proved require beside == next(rope) or beside == previous(rope)
  claim Move { before: old self, goose, rope, beside }.has_begun(self)

  @release(goose)
  @vacate(rope)
  if goose.mate() is some(mate) {
    @vacate(beside)

    // Both are off the ropes by now, so neither ends up with two.
    prove every other: Rope { @holders[other] != goose and @holders[other] != mate }
    @holders[beside] = mate
  }

  @holders[rope] = goose
}

fn Rigging.vacate(edit self, rope: Rope) {
  if @holders[rope] is some(holder) { @release(copy holder) }
}

fn Rigging.has_room(self, goose: Goose, rope: Rope) -> Bool {
  @holders[rope] is none and (goose.mate() is none or @holders[@rope_for_mate(goose, rope)] is none)
}

// The mate takes whichever neighboring rope is less trouble, or the clockwise one if they're alike.
fn Rigging.rope_for_mate(self, goose: Goose, rope: Rope) -> Rope {
  claim result == next(rope) or result == previous(rope)

  clockwise = @trouble(goose, rope, next(rope))
  counter = @trouble(goose, rope, previous(rope))
  if Int(counter) < Int(clockwise) { previous(rope) } else { next(rope) }
}

// What the mate finds on a rope that it might take, from the least trouble to the most.
type Trouble = own_pair | pair_already_in_way | empty_rope | bystander

fn Rigging.trouble(self, goose: Goose, rope: Rope, beside: Rope) -> Trouble {
  holder = @holders[beside] else return :empty_rope
  if is_or_follows(holder, goose) { return :own_pair }
  if is_or_follows(@holders[rope], holder) { :pair_already_in_way } else { :bystander }
}
