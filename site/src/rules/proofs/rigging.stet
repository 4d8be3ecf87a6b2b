// Why a parting empties its ropes, and leaves every goose a rope beside its mate's. Then why
// a trade finds a rope for each goose in the way, if they all fit.
part of rigging

spec fn is_possible(rigging: Rigging, parting: Parting) -> Bool {
  0 <= parting.ahead + parting.back <= gaps(rigging.holders)
}

// No two geese land on one rope, and mates land side by side.
spec fn can_land(rigging: Rigging, landings: [Rope]) -> Bool {
  require landings.size == rope_count

  are_apart = every a: Rope {
    every b: Rope {
      a == b
        or rigging.holders[a] is none
        or rigging.holders[b] is none
        or landings[a] != landings[b]
    }
  }

  are_apart and every rope: Rope {
    if rigging.splits_pair(next(rope)) { landings[next(rope)] == next(landings[rope]) }
  }
}

// There's a rope to spare, as well as one for this goose.
proof fn has_gaps_for(rigging: Rigging, goose: Goose) {
  require not rigging.has(goose)
  claim gaps(rigging.holders) >= 2

  pigeonhole(rigging.crew() + [goose], it => it, Goose.all)
  each_rope_counts(rigging.holders)
}

proof fn each_rope_counts(holders: [Goose?]) {
  claim holders.filter_map(holder => holder).size + gaps(holders) == holders.size

  if holders.size > 0 { each_rope_counts(holders[..holders.size - 1]) }
}

// How far clockwise from the parting a goose lands.
spec fn new_place(line: Line, parting: Parting, place: Rope) -> Int {
  place + shift(line, parting, place)
}

proof fn stays_in_range(line: Line, parting: Parting, a: Rope) {
  require 0 <= parting.ahead + parting.back <= gaps(line)
  claim if line[a] is not none {
    parting.ahead <= new_place(line, parting, a) < rope_count - parting.back
  }
}

proof fn stays_in_order(line: Line, parting: Parting, a: Rope, b: Rope) {
  require 0 <= parting.ahead + parting.back <= gaps(line)
  claim if a < b and line[a] is not none {
    new_place(line, parting, a) < new_place(line, parting, b)
  }

  claim if a + 1 == b and line[a] is not none {
    new_place(line, parting, a) + 1 == new_place(line, parting, b)
  }
}

proof fn lands_at(rigging: Rigging, parting: Parting, a: Rope) {
  spec line = rigging.line_from(parting.at)
  spec place = along(a, -parting.at)
  claim line[place] == rigging.holders[a]
  claim rigging.landing(parting, a) == (parting.at + new_place(line, parting, place)).floor_mod(12)
}

proof fn lands_apart(rigging: Rigging, parting: Parting, a: Rope, b: Rope) {
  require is_possible(rigging, parting)
  claim a == b
    or rigging.holders[a] is none
    or rigging.holders[b] is none
    or rigging.landing(parting, a) != rigging.landing(parting, b)

  spec line = rigging.line_from(parting.at)
  spec i = along(a, -parting.at)
  spec j = along(b, -parting.at)
  lands_at(rigging, parting, a)
  lands_at(rigging, parting, b)
  stays_in_range(line, parting, i)
  stays_in_range(line, parting, j)

  // Whichever is first in the line stays first.
  stays_in_order(line, parting, i, j)
  stays_in_order(line, parting, j, i)
}

proof fn lands_beside(rigging: Rigging, parting: Parting, a: Rope) {
  require is_possible(rigging, parting)
  claim rigging.holders[a] is none
    or next(a) == parting.at
    or rigging.landing(parting, next(a)) == next(rigging.landing(parting, a))

  stays_in_order(
    rigging.line_from(parting.at),
    parting,
    along(a, -parting.at),
    along(next(a), -parting.at),
  )
}

proof fn lands_clear(rigging: Rigging, parting: Parting, a: Rope, step: Int) {
  require is_possible(rigging, parting)
  require -parting.back <= step < parting.ahead
  claim rigging.holders[a] is none or rigging.landing(parting, a) != along(parting.at, step)

  // The ropes that are emptied are just those outside the range.
  lands_at(rigging, parting, a)
  stays_in_range(rigging.line_from(parting.at), parting, along(a, -parting.at))
}

proof fn lands_well(rigging: Rigging, parting: Parting, landings: [Rope]) {
  require is_possible(rigging, parting) and not rigging.splits_pair(parting.at)
  require landings.size == rope_count
  require every rope: Rope { landings[rope] == rigging.landing(parting, rope) }
  claim can_land(rigging, landings)
  claim every rope: Rope {
    every step in -parting.back..parting.ahead {
      rigging.holders[rope] is none or landings[rope] != along(parting.at, step)
    }
  }

  prove every a: Rope {
    every b: Rope {
      a == b
        or rigging.holders[a] is none
        or rigging.holders[b] is none
        or landings[a] != landings[b]
    }
  } by {
    lands_apart(rigging, parting, a, b)
  }

  prove every rope: Rope {
    rigging.holders[rope] is none
      or next(rope) == parting.at
      or landings[next(rope)] == next(landings[rope])
  } by {
    lands_beside(rigging, parting, rope)
  }

  prove every rope: Rope {
    every step in -parting.back..parting.ahead {
      rigging.holders[rope] is none or landings[rope] != along(parting.at, step)
    }
  } by {
    lands_clear(rigging, parting, rope, step)
  }
}

// The pair have their new ropes, and those in their way have none yet.
spec fn Move.has_begun(self, now: Rigging) -> Bool {
  every at: Rope {
    now.holders[at]
      == if @takes(at) {
        if at == @rope { some(@goose) } else { @goose.mate() }
      } else {
        if @held(at) or @unseats(at) { none } else { @before.holders[at] }
      }
  }
}

spec fn Move.is_waiting(self, now: Rigging, at: Rope) -> Bool {
  @before.holders[at] is some(goose) and not now.has(goose)
}

// One of the ropes that were left is empty while one goose waits, and both are while two do.
spec fn Move.has_places(self, now: Rigging) -> Bool {
  every a: Rope {
    if @is_waiting(now, a) {
      @unseats(a) and (any at: Rope { @leaves(at) and now.holders[at] is none }) and every b: Rope {
        if b != a and @is_waiting(now, b) {
          every at: Rope { now.holders[at] is none or not @held(at) }
        }
      }
    }
  }
}

// What it means to fit, given that no more than two ropes are left.
proof fn few_are_unseated(move: Move) {
  require move.fits()
  claim every a: Rope {
    if move.unseats(a) {
      any at: Rope { move.leaves(at) }
    }
  }

  claim every a: Rope {
    every b: Rope {
      if a != b and move.unseats(a) and move.unseats(b) {
        move.goose.mate() is not none
          and (every at: Rope { move.leaves(at) == move.held(at) })
          and every c: Rope { c == a or c == b or not move.unseats(c) }
      }
    }
  }

  spec way = move.ropes_in_way()
  spec left = move.ropes_left()
  prove every at: Rope { way.has(at) == move.unseats(at) }
  prove left.all_distinct(at => at)
  if left.size >= 1 { prove move.leaves(left[0]) }

  // Two ropes that were left are the goose's and its mate's, so there can't be a third.
  if left.size >= 2 {
    prove move.leaves(left[1]) and left[0] != left[1]
    prove every at: Rope { move.held(at) == (at == left[0] or at == left[1]) }
  }

  if left.size >= 3 { prove move.leaves(left[2]) }
  prove way.size <= left.size <= 2
}

// Nobody has changed but a goose that had no rope and its mate, and it has one if any had room.
spec fn is_seated_among(before: Rigging, after: Rigging, goose: Goose, ropes: [Rope]) -> Bool {
  keeps_places(before, after)
    and adds_only(goose, before, after)
    and (every at: Rope {
      after.holders[at] == before.holders[at]
        or (is_or_follows(after.holders[at], goose) and not before.has(goose))
    })
    and (after.has(goose) or every rope in ropes { not before.has_room(goose, rope) })
}

proof fn there_are_places(move: Move, now: Rigging) {
  require move.has_begun(now)
  claim if move.fits() { move.has_places(now) }

  if move.fits() {
    few_are_unseated(move)
    prove every a: Rope {
      if move.is_waiting(now, a) { move.unseats(a) }
    }
  }
}

proof fn places_remain(move: Move, was: Rigging, now: Rigging, near: Rope, left: [Rope]) {
  require move.before.holders[near] is some(unseated) and is_seated_among(was, now, unseated, left)
  require every at: Rope { left.has(at) == move.held(at) }
  claim if move.fits() and move.has_places(was) {
    move.has_places(now) and not move.is_waiting(now, near)
  }

  if move.fits() and move.has_places(was) and move.before.holders[near] is some(goose) {
    few_are_unseated(move)
    prove every at: Rope {
      if move.is_waiting(now, at) { move.is_waiting(was, at) }
    }

    if was.has(goose) {
      prove every at: Rope { now.holders[at] == was.holders[at] }
    } else if goose.mate() is some(mate) {
      // A pair are all who wait, so both ropes are empty, and they're side by side.
      spec other = move.before.rope_of(mate) else never
      prove other != near and move.is_waiting(was, near) and move.is_waiting(was, other)
      spec own = move.before.rope_of(move.goose) else never
      prove move.held(own) and (move.held(next(own)) or move.held(previous(own)))
      prove was.has_room(goose, own)
      prove every at: Rope { not move.is_waiting(now, at) }
    } else {
      // A single goose takes one rope, which leaves the other for the one who may still wait.
      prove move.is_waiting(was, near) and now.has(goose)
      spec taken = now.rope_of(goose) else never
      prove every at: Rope { at == taken or now.holders[at] == was.holders[at] }
      if move.goose.mate() is some(mate) and move.before.rope_of(move.goose) is some(own) {
        spec other = move.before.rope_of(mate) else never
        prove own != other and move.held(own) and move.held(other)
      }
    }
  }
}

proof fn the_way_is_near(move: Move) {
  require move.beside == next(move.rope) or move.beside == previous(move.rope)
  claim every at: Rope { around(move.rope).has(at) or not move.unseats(at) }
}
