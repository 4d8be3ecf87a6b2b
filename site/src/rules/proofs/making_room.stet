// Why a parting empties its ropes, and leaves every goose a rope beside its mate's.
part of rigging

spec fn is_possible(rigging: Rigging, parting: Parting) -> Bool {
  0 <= parting.ahead + parting.back <= gaps(rigging.holders)
}

// No two geese land on one rope, and mates land side by side.
spec fn can_land(rigging: Rigging, landings: [Rope]) -> Bool {
  require landings.size == rope_count

  are_apart = every a: Rope {
    every b: Rope {
      a == b
        or rigging.holders[a] is none
        or rigging.holders[b] is none
        or landings[a] != landings[b]
    }
  }

  are_apart and every rope: Rope {
    if rigging.splits_pair(next(rope)) { landings[next(rope)] == next(landings[rope]) }
  }
}

// There's a rope to spare, as well as one for this goose.
proof fn has_gaps_for(rigging: Rigging, goose: Goose) {
  require not rigging.has(goose)
  claim gaps(rigging.holders) >= 2

  pigeonhole(rigging.crew() + [goose], it => it, Goose.all)
  each_rope_counts(rigging.holders)
}

proof fn each_rope_counts(holders: [Goose?]) {
  claim holders.filter_map(holder => holder).size + gaps(holders) == holders.size

  if holders.size > 0 { each_rope_counts(holders[..holders.size - 1]) }
}

// How far clockwise from the parting a goose lands.
spec fn new_place(line: Line, parting: Parting, place: Rope) -> Int {
  place + shift(line, parting, place)
}

proof fn stays_in_range(line: Line, parting: Parting, a: Rope) {
  require 0 <= parting.ahead + parting.back <= gaps(line)
  claim if line[a] is not none {
    parting.ahead <= new_place(line, parting, a) < rope_count - parting.back
  }
}

proof fn stays_in_order(line: Line, parting: Parting, a: Rope, b: Rope) {
  require 0 <= parting.ahead + parting.back <= gaps(line)
  claim if a < b and line[a] is not none {
    new_place(line, parting, a) < new_place(line, parting, b)
  }

  claim if a + 1 == b and line[a] is not none {
    new_place(line, parting, a) + 1 == new_place(line, parting, b)
  }
}

proof fn lands_at(rigging: Rigging, parting: Parting, a: Rope) {
  spec line = rigging.line_from(parting.at)
  spec place = along(a, -parting.at)
  claim line[place] == rigging.holders[a]
  claim rigging.landing(parting, a) == (parting.at + new_place(line, parting, place)).floor_mod(12)
}

proof fn lands_apart(rigging: Rigging, parting: Parting, a: Rope, b: Rope) {
  require is_possible(rigging, parting)
  claim a == b
    or rigging.holders[a] is none
    or rigging.holders[b] is none
    or rigging.landing(parting, a) != rigging.landing(parting, b)

  spec line = rigging.line_from(parting.at)
  spec i = along(a, -parting.at)
  spec j = along(b, -parting.at)
  lands_at(rigging, parting, a)
  lands_at(rigging, parting, b)
  stays_in_range(line, parting, i)
  stays_in_range(line, parting, j)

  // Whichever is first in the line stays first.
  stays_in_order(line, parting, i, j)
  stays_in_order(line, parting, j, i)
}

proof fn lands_beside(rigging: Rigging, parting: Parting, a: Rope) {
  require is_possible(rigging, parting)
  claim rigging.holders[a] is none
    or next(a) == parting.at
    or rigging.landing(parting, next(a)) == next(rigging.landing(parting, a))

  stays_in_order(
    rigging.line_from(parting.at),
    parting,
    along(a, -parting.at),
    along(next(a), -parting.at),
  )
}

proof fn lands_clear(rigging: Rigging, parting: Parting, a: Rope, step: Int) {
  require is_possible(rigging, parting)
  require -parting.back <= step < parting.ahead
  claim rigging.holders[a] is none or rigging.landing(parting, a) != along(parting.at, step)

  // The ropes that are emptied are just those outside the range.
  lands_at(rigging, parting, a)
  stays_in_range(rigging.line_from(parting.at), parting, along(a, -parting.at))
}

proof fn lands_well(rigging: Rigging, parting: Parting, landings: [Rope]) {
  require is_possible(rigging, parting) and not rigging.splits_pair(parting.at)
  require landings.size == rope_count
  require every rope: Rope { landings[rope] == rigging.landing(parting, rope) }
  claim can_land(rigging, landings)
  claim every rope: Rope {
    every step in -parting.back..parting.ahead {
      rigging.holders[rope] is none or landings[rope] != along(parting.at, step)
    }
  }

  prove every a: Rope {
    every b: Rope {
      a == b
        or rigging.holders[a] is none
        or rigging.holders[b] is none
        or landings[a] != landings[b]
    }
  } by {
    lands_apart(rigging, parting, a, b)
  }

  prove every rope: Rope {
    rigging.holders[rope] is none
      or next(rope) == parting.at
      or landings[next(rope)] == next(landings[rope])
  } by {
    lands_beside(rigging, parting, rope)
  }

  prove every rope: Rope {
    every step in -parting.back..parting.ahead {
      rigging.holders[rope] is none or landings[rope] != along(parting.at, step)
    }
  } by {
    lands_clear(rigging, parting, rope, step)
  }
}
