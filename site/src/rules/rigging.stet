// Who holds which rope.
must not panic

import json { Json }
import ./goose { Goose, flock_size }

part proofs/rigging

pub const rope_count = 12

// The ropes are numbered clockwise around the roof, from its back left corner.
pub type Rope = Int where 0 <= it < rope_count

pub fn next(rope: Rope) -> Rope {
  if rope == rope_count - 1 { 0 } else { rope + 1 }
}

pub fn previous(rope: Rope) -> Rope {
  if rope == 0 { rope_count - 1 } else { rope - 1 }
}

// A number of ropes clockwise, or counterclockwise if it's negative.
type Steps = Int where -rope_count < it < rope_count

fn along(rope: Rope, steps: Steps) -> Rope { (rope + steps).floor_mod(rope_count) }

// A rope has room for just one goose.
pub type Rigging { pub readonly holders: [Goose?; rope_count] = [none; rope_count] }
  // No goose holds two ropes.
  claim every a in 0..rope_count {
    every b in 0..rope_count { a == b or @holders[a] is none or @holders[a] != @holders[b] }
  }
  // A goose that has a mate only ever holds the rope next to its mate's.
  claim every rope in 0..rope_count {
    if @holders[rope] is some(goose) and goose.mate() is some(mate) {
      @holders[next(rope)] == mate or @holders[previous(rope)] == mate
    }
  }

pub Rigging is Json

pub fn Rigging.new() -> Rigging { Rigging {} }

pub fn Rigging.has(self, goose: Goose) -> Bool { @holders.has(goose) }

pub fn Rigging.rope_of(self, goose: Goose) -> Rope? {
  claim if result is some(rope) { @holders[rope] == goose } else { not @has(goose) }

  try @holders.find(goose)
}

// The geese that hold ropes, in the order of their ropes.
pub fn Rigging.crew(self) -> List<Goose> {
  claim every goose: Goose { result.has(goose) == @has(goose) }
  claim result.all_distinct(goose => goose)

  @holders.filter_map(holder => holder)
}

pub proof fn a_full_crew_is_everyone(rigging: Rigging) {
  claim (rigging.crew().size == flock_size) == every goose: Goose { rigging.has(goose) }

  pigeonhole(rigging.crew(), goose => goose, Goose.all)
  if every goose: Goose { rigging.has(goose) } {
    pigeonhole(Goose.all, goose => goose, rigging.crew())
  }
}

fn is_or_follows(holder: Goose?, goose: Goose) -> Bool {
  holder is some(other) and (other == goose or other.mate() == goose)
}

// Takes a goose off its rope. Its mate goes with it, and nobody else moves.
pub fn Rigging.release(edit self, goose: Goose) {
  claim every rope: Rope {
    before = (old @holders)[rope]
    @holders[rope] == if is_or_follows(before, goose) { none } else { before }
  }

  for rope in 0..rope_count {
    if is_or_follows(@holders[rope], goose) { @holders[rope] = none }
  }
}

fn Rigging.vacate(edit self, rope: Rope) {
  if @holders[rope] is some(holder) { @release(copy holder) }
}

// Puts a goose on a rope, and its mate on a neighboring one. Any goose that's in their way stands
// down, with its own mate.
pub fn Rigging.assign(edit self, goose: Goose, rope: Rope) {
  claim @holders[rope] == goose
  claim adds_only(goose, old self, self)

  // If there's room for a goose that had no rope, nobody is disturbed.
  claim if not (old self).has(goose) and (old self).has_room(goose, rope) {
    keeps_places(old self, self)
  }

  @assign_both(goose, rope, @rope_for_mate(goose, rope))
}

// The same, with the mate on the rope `beside`.
fn Rigging.assign_both(edit self, goose: Goose, rope: Rope, beside: Rope) {
  proved require beside == next(rope) or beside == previous(rope)
  claim Move { before: old self, goose, rope, beside }.has_begun(self)

  @release(goose)
  @vacate(rope)
  if goose.mate() is some(mate) {
    @vacate(beside)

    // Both are off the ropes by now, so neither ends up with two.
    prove every other: Rope { @holders[other] != goose and @holders[other] != mate }
    @holders[beside] = mate
  }

  @holders[rope] = goose
}

// The mate takes whichever neighboring rope is less trouble, or the clockwise one if they're alike.
fn Rigging.rope_for_mate(self, goose: Goose, rope: Rope) -> Rope {
  claim result == next(rope) or result == previous(rope)

  if @trouble(goose, rope, previous(rope)) < @trouble(goose, rope, next(rope)) {
    previous(rope)
  } else {
    next(rope)
  }
}

// It's best if the pair have the rope `beside` already, and worst if it means unseating someone who
// could otherwise have stayed.
fn Rigging.trouble(self, goose: Goose, rope: Rope, beside: Rope) -> Int {
  holder = @holders[beside] else return 2
  if is_or_follows(holder, goose) { return 0 }
  if is_or_follows(@holders[rope], holder) { 1 } else { 3 }
}

// The keeper's move, which costs nobody a rope. It's a trade if that leaves everyone one, with the
// mate on either side, and otherwise the others make room.
pub fn Rigging.give(edit self, goose: Goose, rope: Rope) {
  claim @holders[rope] == goose
  claim every other: Goose {
    @has(other) == ((old self).has(other) or is_or_follows(other, goose))
  }

  // If those in the way fit in the ropes that were left, with the mate on either side, nobody else
  // moves.
  spec clockwise = Move { before: old self, goose, rope, beside: next(rope) }
  spec counter = Move { ..clockwise, beside: previous(rope) }
  claim if clockwise.fits() or counter.fits() {
    clockwise.is_all_that_moved(self) or counter.is_all_that_moved(self)
  }

  first = @rope_for_mate(goose, rope)
  second = if first == next(rope) { previous(rope) } else { next(rope) }
  for tries, beside in [first, second] {
    invariant tries < 1 or not Move { ..clockwise, beside: first }.fits()
    invariant tries < 2 or not Move { ..clockwise, beside: second }.fits()

    var traded = copy self
    traded.trade(goose, rope, beside)
    if @crew().all(other => traded.has(other)) {
      self = traded
      return
    }
  }

  @release(goose)
  self = @with_room_for(goose, rope)
  @assign(goose, rope)
}

// A goose is given `rope`, and if it has a mate, that goes on the rope `beside`.
spec data Move { before: Rigging, goose: Goose, rope: Rope, beside: Rope }

spec fn Move.takes(self, at: Rope) -> Bool {
  at == @rope or (at == @beside and @goose.mate() is not none)
}

spec fn Move.held(self, at: Rope) -> Bool { is_or_follows(@before.holders[at], @goose) }
spec fn Move.leaves(self, at: Rope) -> Bool { @held(at) and not @takes(at) }

// Whether the holder of `at` is in the way, because its rope or its mate's is taken.
spec fn Move.unseats(self, at: Rope) -> Bool {
  @before.holders[at] is some(other)
    and not @held(at)
    and (is_or_follows(@before.holders[@rope], other)
      or (@takes(@beside) and is_or_follows(@before.holders[@beside], other)))
}

// Whether those in the way fit in the ropes that were left.
spec fn Move.fits(self) -> Bool { @ropes_in_way().size <= @ropes_left().size }

spec fn Move.ropes_in_way(self) -> [Rope] { all_ropes().filter(at => @unseats(at)) }
spec fn Move.ropes_left(self) -> [Rope] { all_ropes().filter(at => @leaves(at)) }

spec fn all_ropes() -> [Rope] {
  claim every rope: Rope { result.has(rope) }
  claim result.all_distinct(rope => rope)

  [0, 1, 2, 3, 4, 5, 6, 7, 8, 9, 10, 11]
}

// The mate is where this move puts it, and nobody has moved but the pair and those in their way.
spec fn Move.is_all_that_moved(self, after: Rigging) -> Bool {
  (@goose.mate() is none or after.holders[@beside] == @goose.mate()) and every at: Rope {
    holder = @before.holders[at]
    holder is none or @held(at) or @unseats(at) or after.holders[at] == holder
  }
}

// Moves a goose to a rope as `assign` does, and then finds ropes for those whom that unseated, in
// the places that it left. So a goose or a pair that's moved onto another trades places with it.
fn Rigging.trade(edit self, goose: Goose, rope: Rope, beside: Rope) {
  proved require beside == next(rope) or beside == previous(rope)
  claim @holders[rope] == goose
  claim adds_only(goose, old self, self)
  spec move = Move { before: old self, goose, rope, beside }
  claim move.is_all_that_moved(self)
  claim if move.fits() { keeps_crew(old self, self) }

  before = copy self
  @assign_both(goose, rope, beside)
  proof there_are_places(move, self)
  own = before.rope_of(goose) else return
  left = around(own).filter(at => is_or_follows(before.holders[at], goose))
  spec assigned = self
  for i, near in around(rope) {
    invariant keeps_places(assigned, self) and adds_only(goose, before, self)
    invariant if move.fits() {
      move.has_places(self) and every done in around(rope)[..i] { not move.is_waiting(self, done) }
    }

    unseated = before.holders[near] else continue
    spec was = self
    @seat_among(unseated, left)
    proof places_remain(move, was, self, near, left)
  }

  proof the_way_is_near(move)
}

// The ropes that a trade to or from this one can change, in clockwise order.
fn around(rope: Rope) -> List<Rope> {
  [previous(previous(rope)), previous(rope), rope, next(rope), next(next(rope))]
}

// Two ropes whose holders are to change places.
pub data Swap { first: Rope, second: Rope } where first < second

// The ropes after a swap, unless that would part two mates.
pub fn Rigging.swapped(self, swap: Swap) -> Rigging? {
  claim (result is none) == parts_mates(self, swap)
  claim if result is some(after) { is_swap(self, swap, after) and same_crew(self, after) }

  var holders = copy @holders
  holders.swap(swap.first, swap.second)
  if keeps_mates_together(holders) { Rigging { holders } } else { none }
}

// The rope to which a swap takes the holder of this one.
spec fn across(swap: Swap, rope: Rope) -> Rope {
  if rope == swap.first { swap.second } else if rope == swap.second { swap.first } else { rope }
}

pub spec fn is_swap(before: Rigging, swap: Swap, after: Rigging) -> Bool {
  every rope: Rope { after.holders[rope] == before.holders[across(swap, rope)] }
}

spec fn parts_mates(rigging: Rigging, swap: Swap) -> Bool {
  any a: Rope {
    any b: Rope {
      rigging.holders[a] is some(goose)
        and goose.mate() is some(mate)
        and rigging.holders[b] == mate
        and across(swap, b) != next(across(swap, a))
        and across(swap, b) != previous(across(swap, a))
    }
  }
}

fn keeps_mates_together(holders: [Goose?; rope_count]) -> Bool {
  every rope in 0..rope_count {
    mate = holders[rope]?.mate()
    mate is none or holders[next(rope)] == mate or holders[previous(rope)] == mate
  }
}

// A way to empty some neighboring ropes. The flock parts just before the rope `at`. One side is
// pushed `ahead` ropes clockwise, and the other `back` ropes counterclockwise.
data Parting { at: Rope, ahead: Push, back: Push }

// A pair that's half in the way goes whole, so the flock may part a rope outside those it empties.
type Push = Int where -1 <= it <= 3

// The others shift as little as they can to leave room for a goose and its mate. In a tie the room
// for the mate is on the clockwise side, and after that they shift clockwise as much as they can.
fn Rigging.with_room_for(self, goose: Goose, rope: Rope) -> Rigging {
  proved require not @has(goose)
  claim result.has_room(goose, rope)
  claim same_crew(self, result)

  width = if goose.mate() is none { 1 } else { 2 }
  proof has_gaps_for(self, goose)
  clockwise = @least_shifted(rope, width)
  if width == 1 { return clockwise }
  counter = @least_shifted(previous(rope), width)
  if @cost(counter).0 < @cost(clockwise).0 { counter } else { clockwise }
}

// The best way to empty `width` ropes, from `first` clockwise.
fn Rigging.least_shifted(self, first: Rope, width: Int) -> Rigging {
  proved require 1 <= width <= 2 and width <= gaps(@holders)
  claim result.holders[first] is none and (width == 1 or result.holders[next(first)] is none)
  claim same_crew(self, result)

  var ways = List<Rigging>()
  for back in -1..=width + 1 {
    invariant every way in ways {
      way.holders[first] is none
        and (width == 1 or way.holders[next(first)] is none)
        and same_crew(self, way)
    }

    invariant back <= 1 or ways.size > 0
    invariant back != 1 or ways.size > 0 or @splits_pair(first)

    parting = Parting { at: along(first, back), ahead: width - back, back }
    if not @splits_pair(parting.at) { ways.push(@parted(parting)) }
  }

  ways.min_by(way => @cost(way)) else never
}

pub spec fn same_crew(before: Rigging, after: Rigging) -> Bool {
  every goose: Goose { after.has(goose) == before.has(goose) }
}

fn Rigging.splits_pair(self, at: Rope) -> Bool {
  @holders[at] is some(goose) and is_or_follows(@holders[previous(at)], goose)
}

fn Rigging.parted(self, parting: Parting) -> Rigging {
  proved require not @splits_pair(parting.at) and is_possible(self, parting)
  claim every step in -parting.back..parting.ahead {
    result.holders[along(parting.at, step)] is none
  }

  claim same_crew(self, result)

  landings = List.filled_by(rope_count, rope => @landing(parting, rope))
  proof lands_well(self, parting, landings)
  @moved_to(landings)
}

// Where the goose on a rope ends up. Each empty rope between it and the parting takes up one rope
// of a push.
fn Rigging.landing(self, parting: Parting, rope: Rope) -> Rope {
  along(rope, shift(@line_from(parting.at), parting, along(rope, -parting.at)))
}

fn shift(line: Line, parting: Parting, place: Rope) -> Int {
  max(0, parting.ahead - gaps(line[..place])) - max(0, parting.back - gaps(line[place..]))
}

// The holders, clockwise from one of the ropes.
type Line = List<Goose?> where it.size == rope_count

fn Rigging.line_from(self, first: Rope) -> Line {
  claim every i in 0..rope_count { result[i] == @holders[along(first, i)] }
  claim gaps(result) == gaps(@holders)

  @holders[first..] + @holders[..first]
}

fn gaps(holders: [Goose?]) -> Size { holders.count(holder => holder is none) }

// Moves each goose from its rope to that rope's landing.
fn Rigging.moved_to(self, landings: [Rope]) -> Rigging {
  proved require landings.size == rope_count and can_land(self, landings)
  claim same_crew(self, result)
  claim every to: Rope {
    result.holders[to] is none
      or any from: Rope { @holders[from] is not none and landings[from] == to }
  }

  var holders: [Goose?; rope_count] = [none; rope_count]
  for rope, holder in @holders {
    invariant every from in 0..rope {
      @holders[from] is none or holders[landings[from]] == @holders[from]
    }

    invariant every to: Rope {
      holders[to] is none
        or any from in 0..rope { landings[from] == to and @holders[from] == holders[to] }
    }

    if holder is not none { holders[landings[rope]] = holder }
  }

  Rigging { holders }
}

// The ropes that the geese shift in all, and then those that they shift counterclockwise.
fn Rigging.cost(self, after: Rigging) -> (Int, Int) {
  shifts = @shifts_to(after)
  (shifts.sum(shift => shift.abs()), shifts.sum(shift => max(0, -shift)))
}

// How many ropes clockwise each goose has gone, by the shorter way around.
fn Rigging.shifts_to(self, after: Rigging) -> List<Int> {
  half = rope_count / 2
  Goose.all.filter_map(goose => {
    (from, to) = (try @rope_of(goose), try after.rope_of(goose))
    (to - from + half).floor_mod(rope_count) - half
  })
}

// Nobody has gained a rope, but for this goose and its mate.
spec fn adds_only(goose: Goose, before: Rigging, after: Rigging) -> Bool {
  every other: Goose {
    if after.has(other) { before.has(other) or is_or_follows(other, goose) }
  }
}

spec fn keeps_crew(before: Rigging, after: Rigging) -> Bool {
  every goose: Goose { after.has(goose) or not before.has(goose) }
}

pub spec fn keeps_places(before: Rigging, after: Rigging) -> Bool {
  every rope: Rope {
    before.holders[rope] is none or after.holders[rope] == before.holders[rope]
  }
}

fn Rigging.has_room(self, goose: Goose, rope: Rope) -> Bool {
  @holders[rope] is none and (goose.mate() is none or @holders[@rope_for_mate(goose, rope)] is none)
}

// Gives a goose a rope that has room for it, unless it has one or there's none. It starts from the
// ends of the gaps, since a pair in the middle of one could leave no room for the next pair.
pub fn Rigging.seat(edit self, goose: Goose) {
  claim keeps_places(old self, self)
  claim adds_only(goose, old self, self)

  ropes = List.filled_by(rope_count, rope => Rope(rope))
  @seat_among(goose, ropes.sorted_by(rope => @has_no_neighbor(rope)))
}

// Gives a goose the first of these ropes that has room for it, unless it has one.
fn Rigging.seat_among(edit self, goose: Goose, ropes: [Rope]) {
  claim is_seated_among(old self, self, goose, ropes)

  for i, rope in ropes {
    invariant is_seated_among(old self, self, goose, ropes[..i])

    if not @has(goose) and @has_room(goose, rope) { @assign(goose, rope) }
  }
}

fn Rigging.has_no_neighbor(self, rope: Rope) -> Bool {
  @holders[previous(rope)] is none and @holders[next(rope)] is none
}
