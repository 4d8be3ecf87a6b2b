// A move in which those in the way take the ropes that were left.
part of rigging

// Puts a goose on `rope` and its mate on `beside`, and then finds ropes for those whom that
// unseated, in the places that the two left. Whoever doesn't fit there stays unseated.
fn Rigging.trade_or_unseat(edit self, goose: Goose, rope: Rope, beside: Rope) {
  proved require beside == next(rope) or beside == previous(rope)
  claim @holders[rope] == goose
  claim adds_only(goose, old self, self)
  spec move = Move { before: old self, goose, rope, beside }
  claim move.is_all_that_moved(self)
  claim if move.fits() { keeps_crew(old self, self) }

  before = copy self
  @seat_both_by_unseating(goose, rope, beside)
  proof there_are_places(move, self)
  own = before.rope_of(goose) else return
  left = around(own).filter(at => is_or_follows(before.holders[at], goose))
  spec begun = self
  for i, near in around(rope) {
    invariant keeps_places(begun, self) and adds_only(goose, before, self)
    invariant if move.fits() {
      move.has_places(self) and every done in around(rope)[..i] { not move.is_waiting(self, done) }
    }

    unseated = before.holders[near] else continue
    spec was = self
    @seat_if_room_among(unseated, left)
    proof places_remain(move, was, self, near, left)
  }

  proof the_way_is_near(move)
}

// The ropes that a trade to or from this one can change, in clockwise order.
fn around(rope: Rope) -> List<Rope> {
  [previous(previous(rope)), previous(rope), rope, next(rope), next(next(rope))]
}

// A goose is given `rope`, and if it has a mate, that goes on the rope `beside`.
spec data Move { before: Rigging, goose: Goose, rope: Rope, beside: Rope }

spec fn Move.takes(self, at: Rope) -> Bool {
  at == @rope or (at == @beside and @goose.mate() is not none)
}

spec fn Move.held(self, at: Rope) -> Bool { is_or_follows(@before.holders[at], @goose) }
spec fn Move.leaves(self, at: Rope) -> Bool { @held(at) and not @takes(at) }

// The pair have their new ropes, and those in their way have none yet.
spec fn Move.has_begun(self, now: Rigging) -> Bool {
  every at: Rope {
    now.holders[at]
      == if @takes(at) {
        if at == @rope { some(@goose) } else { @goose.mate() }
      } else {
        if @held(at) or @unseats(at) { none } else { @before.holders[at] }
      }
  }
}

// Whether the holder of `at` is in the way, because its rope or its mate's is taken.
spec fn Move.unseats(self, at: Rope) -> Bool {
  @before.holders[at] is some(other)
    and not @held(at)
    and (is_or_follows(@before.holders[@rope], other)
      or (@takes(@beside) and is_or_follows(@before.holders[@beside], other)))
}

// Whether those in the way fit in the ropes that were left.
spec fn Move.fits(self) -> Bool { @ropes_in_way().size <= @ropes_left().size }

spec fn Move.ropes_in_way(self) -> [Rope] { all_ropes().filter(at => @unseats(at)) }
spec fn Move.ropes_left(self) -> [Rope] { all_ropes().filter(at => @leaves(at)) }

spec fn all_ropes() -> [Rope] {
  claim every rope: Rope { result.has(rope) }
  claim result.all_distinct(rope => rope)

  [0, 1, 2, 3, 4, 5, 6, 7, 8, 9, 10, 11]
}

// The mate is where this move puts it, and nobody has moved but the pair and those in their way.
spec fn Move.is_all_that_moved(self, after: Rigging) -> Bool {
  (@goose.mate() is none or after.holders[@beside] == @goose.mate()) and every at: Rope {
    holder = @before.holders[at]
    holder is none or @held(at) or @unseats(at) or after.holders[at] == holder
  }
}
