// Who holds which rope. Each way of changing that has a file of its own in rigging/.
must not panic

import json { Json }
import ./goose { Goose, flock_size }

part rigging/moving, rigging/trading, rigging/making_room, rigging/swapping, rigging/filling
part proofs/trading, proofs/making_room

pub const rope_count = 12

// The ropes are numbered clockwise around the roof, from its back left corner.
pub type Rope = Int where 0 <= it < rope_count

pub fn next(rope: Rope) -> Rope {
  if rope == rope_count - 1 { 0 } else { rope + 1 }
}

pub fn previous(rope: Rope) -> Rope {
  if rope == 0 { rope_count - 1 } else { rope - 1 }
}

// A rope has room for just one goose.
pub type Rigging { pub readonly holders: [Goose?; rope_count] = [none; rope_count] }
  // No goose holds two ropes.
  claim every a in 0..rope_count {
    every b in 0..rope_count { a == b or @holders[a] is none or @holders[a] != @holders[b] }
  }
  // A goose that has a mate only ever holds the rope next to its mate's.
  claim every rope in 0..rope_count {
    if @holders[rope] is some(goose) and goose.mate() is some(mate) {
      @holders[next(rope)] == mate or @holders[previous(rope)] == mate
    }
  }

pub Rigging is Json

pub fn Rigging.new() -> Rigging { Rigging {} }

pub fn Rigging.has(self, goose: Goose) -> Bool { @holders.has(goose) }

pub fn Rigging.rope_of(self, goose: Goose) -> Rope? {
  claim if result is some(rope) { @holders[rope] == goose } else { not @has(goose) }

  try @holders.find(goose)
}

// The geese that hold ropes, in the order of their ropes.
pub fn Rigging.crew(self) -> List<Goose> {
  claim every goose: Goose { result.has(goose) == @has(goose) }
  claim result.all_distinct(goose => goose)

  @holders.filter_map(holder => holder)
}

pub proof fn a_full_crew_is_everyone(rigging: Rigging) {
  claim (rigging.crew().size == flock_size) == every goose: Goose { rigging.has(goose) }

  pigeonhole(rigging.crew(), goose => goose, Goose.all)
  if every goose: Goose { rigging.has(goose) } {
    pigeonhole(Goose.all, goose => goose, rigging.crew())
  }
}

fn is_or_follows(holder: Goose?, goose: Goose) -> Bool {
  holder is some(other) and (other == goose or other.mate() == goose)
}

// Takes a goose off its rope. Its mate goes with it, and nobody else moves.
pub fn Rigging.release(edit self, goose: Goose) {
  claim every rope: Rope {
    before = (old @holders)[rope]
    @holders[rope] == if is_or_follows(before, goose) { none } else { before }
  }

  for rope in 0..rope_count {
    if is_or_follows(@holders[rope], goose) { @holders[rope] = none }
  }
}

pub spec fn same_crew(before: Rigging, after: Rigging) -> Bool {
  every goose: Goose { after.has(goose) == before.has(goose) }
}

spec fn keeps_crew(before: Rigging, after: Rigging) -> Bool {
  every goose: Goose { after.has(goose) or not before.has(goose) }
}

// Nobody has gained a rope, but for this goose and its mate.
spec fn adds_only(goose: Goose, before: Rigging, after: Rigging) -> Bool {
  every other: Goose {
    if after.has(other) { before.has(other) or is_or_follows(other, goose) }
  }
}

pub spec fn keeps_places(before: Rigging, after: Rigging) -> Bool {
  every rope: Rope {
    before.holders[rope] is none or after.holders[rope] == before.holders[rope]
  }
}
