// Who holds which rope.
must not panic

import json { Json }
import ./goose { Goose, flock_size }

pub const rope_count = 12

// The ropes are numbered clockwise around the roof, from its back left corner.
pub type Rope = Int where 0 <= it < rope_count

pub fn next(rope: Rope) -> Rope {
  if rope == rope_count - 1 { 0 } else { rope + 1 }
}

pub fn previous(rope: Rope) -> Rope {
  if rope == 0 { rope_count - 1 } else { rope - 1 }
}

// A rope has room for just one goose.
pub type Rigging { pub readonly holders: [Goose?; rope_count] = [none; rope_count] }
  // No goose holds two ropes.
  claim every a in 0..rope_count {
    every b in 0..rope_count { a == b or @holders[a] is none or @holders[a] != @holders[b] }
  }
  // A goose that has a mate only ever holds the rope next to its mate's.
  claim every rope in 0..rope_count {
    if @holders[rope] is some(goose) and goose.mate() is some(mate) {
      @holders[next(rope)] == mate or @holders[previous(rope)] == mate
    }
  }

pub Rigging is Json

pub fn Rigging.new() -> Rigging { Rigging {} }

pub fn Rigging.has(self, goose: Goose) -> Bool { @holders.has(goose) }

pub fn Rigging.rope_of(self, goose: Goose) -> Rope? {
  claim if result is some(rope) { @holders[rope] == goose } else { not @has(goose) }

  try @holders.find(goose)
}

// The geese that hold ropes, in the order of their ropes.
pub fn Rigging.crew(self) -> List<Goose> {
  claim every goose: Goose { result.has(goose) == @has(goose) }
  claim result.all_distinct(goose => goose)

  @holders.filter_map(holder => holder)
}

pub proof fn a_full_crew_is_everyone(rigging: Rigging) {
  claim (rigging.crew().size == flock_size) == every goose: Goose { rigging.has(goose) }

  pigeonhole(rigging.crew(), goose => goose, Goose.all)
  if every goose: Goose { rigging.has(goose) } {
    pigeonhole(Goose.all, goose => goose, rigging.crew())
  }
}

fn is_or_follows(holder: Goose?, goose: Goose) -> Bool {
  holder is some(other) and (other == goose or other.mate() == goose)
}

// Takes a goose off its rope. Its mate goes with it, and nobody else moves.
pub fn Rigging.release(edit self, goose: Goose) {
  claim every rope: Rope {
    before = (old @holders)[rope]
    @holders[rope] == if is_or_follows(before, goose) { none } else { before }
  }

  for rope in 0..rope_count {
    if is_or_follows(@holders[rope], goose) { @holders[rope] = none }
  }
}

fn Rigging.vacate(edit self, rope: Rope) {
  if @holders[rope] is some(holder) { @release(copy holder) }
}

// Puts a goose on a rope, and its mate on a neighboring one. Any goose that's in their way stands
// down, with its own mate.
pub fn Rigging.assign(edit self, goose: Goose, rope: Rope) {
  claim @holders[rope] == goose

  // If there's room for a goose that had no rope, nobody is disturbed.
  claim if not (old self).has(goose) and (old self).has_room(goose, rope) {
    keeps_places(old self, self)
  }

  beside = @rope_for_mate(goose, rope)
  @release(goose)
  @vacate(rope)
  if goose.mate() is some(mate) {
    @vacate(beside)

    // Both are off the ropes by now, so neither ends up with two.
    prove every other: Rope { @holders[other] != goose and @holders[other] != mate }
    @holders[beside] = mate
  }

  @holders[rope] = goose
}

// The mate takes whichever neighboring rope is less trouble, or the clockwise one if they're alike.
fn Rigging.rope_for_mate(self, goose: Goose, rope: Rope) -> Rope {
  claim result == next(rope) or result == previous(rope)

  if @trouble(goose, rope, previous(rope)) < @trouble(goose, rope, next(rope)) {
    previous(rope)
  } else {
    next(rope)
  }
}

// It's best if the pair have the rope `beside` already, and worst if it means unseating someone who
// could otherwise have stayed.
fn Rigging.trouble(self, goose: Goose, rope: Rope, beside: Rope) -> Int {
  holder = @holders[beside] else return 2
  if is_or_follows(holder, goose) { return 0 }
  if is_or_follows(@holders[rope], holder) { 1 } else { 3 }
}

// Moves a goose to a rope as `assign` does, and then finds ropes for those whom that unseated, in
// the places that it left. So a goose or a pair that's moved onto another trades places with it.
pub fn Rigging.trade(edit self, goose: Goose, rope: Rope) {
  claim @holders[rope] == goose

  before = copy self
  @assign(goose, rope)
  own = before.rope_of(goose) else return
  for near in around(rope) {
    unseated = before.holders[near] else continue
    for left in around(own) {
      was_left = is_or_follows(before.holders[left], goose)
      if was_left and not @has(unseated) and @has_room(unseated, left) { @assign(unseated, left) }
    }
  }
}

// The ropes that a move to or from this one can change, in clockwise order.
fn around(rope: Rope) -> List<Rope> {
  [previous(previous(rope)), previous(rope), rope, next(rope), next(next(rope))]
}

pub spec fn keeps_places(before: Rigging, after: Rigging) -> Bool {
  every rope: Rope {
    before.holders[rope] is none or after.holders[rope] == before.holders[rope]
  }
}

fn Rigging.has_room(self, goose: Goose, rope: Rope) -> Bool {
  @holders[rope] is none and (goose.mate() is none or @holders[@rope_for_mate(goose, rope)] is none)
}

// Gives a goose a rope that has room for it, unless it has one or there's none. It starts from the
// ends of the gaps, since a pair in the middle of one could leave no room for the next pair.
pub fn Rigging.seat(edit self, goose: Goose) {
  claim keeps_places(old self, self)

  ropes = List.filled_by(rope_count, rope => Rope(rope))
  for rope in ropes.sorted_by(rope => @has_no_neighbor(rope)) {
    if not @has(goose) and @has_room(goose, rope) { @assign(goose, rope) }
  }
}

fn Rigging.has_no_neighbor(self, rope: Rope) -> Bool {
  @holders[previous(rope)] is none and @holders[next(rope)] is none
}
