// A move in which the others shift along the roof, and keep their order.
part of rigging

// The others shift as little as they can to leave room for a goose and its mate. In a tie the room
// for the mate is on the clockwise side, and after that they shift clockwise as much as they can.
fn Rigging.with_room_for(self, goose: Goose, rope: Rope) -> Rigging {
  proved require not @has(goose)
  claim result.has_room(goose, rope)
  claim same_crew(self, result)

  width = if goose.mate() is none { 1 } else { 2 }
  proof has_gaps_for(self, goose)
  clockwise = @least_shifted(rope, width)
  if width == 1 { return clockwise }
  counter = @least_shifted(previous(rope), width)
  if @cost(counter).in_all < @cost(clockwise).in_all { counter } else { clockwise }
}

// The best way to empty `width` ropes, from `first` clockwise.
fn Rigging.least_shifted(self, first: Rope, width: Int) -> Rigging {
  proved require 1 <= width <= 2 and width <= gaps(@holders)
  claim result.holders[first] is none and (width == 1 or result.holders[next(first)] is none)
  claim same_crew(self, result)

  var ways = List<Rigging>()
  for back in -1..=width + 1 {
    invariant every way in ways {
      way.holders[first] is none
        and (width == 1 or way.holders[next(first)] is none)
        and same_crew(self, way)
    }

    invariant back <= 1 or ways.size > 0
    invariant back != 1 or ways.size > 0 or @splits_pair(first)

    parting = Parting { at: along(first, back), ahead: width - back, back }
    if not @splits_pair(parting.at) { ways.push(@parted(parting)) }
  }

  ways.min_by(way => @cost(way)) else never
}

// How many ropes the geese shift. Costs are compared by these fields, in this order.
data Cost { in_all: Int, counterclockwise: Int }
Cost is Ordered

fn Rigging.cost(self, after: Rigging) -> Cost {
  shifts = @shifts_to(after)
  Cost {
    in_all: shifts.sum(shift => shift.abs()),
    counterclockwise: shifts.sum(shift => max(0, -shift)),
  }
}

// How many ropes clockwise each goose has gone, by the shorter way around.
fn Rigging.shifts_to(self, after: Rigging) -> List<Int> {
  half = rope_count / 2
  Goose.all.filter_map(goose => {
    (from, to) = (try @rope_of(goose), try after.rope_of(goose))
    (to - from + half).floor_mod(rope_count) - half
  })
}

// A way to empty some neighboring ropes. The flock parts just before the rope `at`. One side is
// pushed `ahead` ropes clockwise, and the other `back` ropes counterclockwise.
data Parting { at: Rope, ahead: Push, back: Push }

// A pair that's half in the way goes whole, so the flock may part a rope outside those it empties.
type Push = Int where -1 <= it <= 3

fn Rigging.splits_pair(self, at: Rope) -> Bool {
  @holders[at] is some(goose) and is_or_follows(@holders[previous(at)], goose)
}

fn Rigging.parted(self, parting: Parting) -> Rigging {
  proved require not @splits_pair(parting.at) and is_possible(self, parting)
  claim every step in -parting.back..parting.ahead {
    result.holders[along(parting.at, step)] is none
  }

  claim same_crew(self, result)

  landings = List.filled_by(rope_count, rope => @landing(parting, rope))
  proof lands_well(self, parting, landings)
  @moved_to(landings)
}

// Where the goose on a rope ends up. Each empty rope between it and the parting takes up one rope
// of a push.
fn Rigging.landing(self, parting: Parting, rope: Rope) -> Rope {
  along(rope, shift(@line_from(parting.at), parting, along(rope, -parting.at)))
}

fn shift(line: Line, parting: Parting, place: Rope) -> Int {
  max(0, parting.ahead - gaps(line[..place])) - max(0, parting.back - gaps(line[place..]))
}

// The holders, clockwise from one of the ropes.
type Line = List<Goose?> where it.size == rope_count

fn Rigging.line_from(self, first: Rope) -> Line {
  claim every i in 0..rope_count { result[i] == @holders[along(first, i)] }
  claim gaps(result) == gaps(@holders)

  @holders[first..] + @holders[..first]
}

fn gaps(holders: [Goose?]) -> Size { holders.count(holder => holder is none) }

// Moves each goose from its rope to that rope's landing.
fn Rigging.moved_to(self, landings: [Rope]) -> Rigging {
  proved require landings.size == rope_count and can_land(self, landings)
  claim same_crew(self, result)
  claim every to: Rope {
    result.holders[to] is none
      or any from: Rope { @holders[from] is not none and landings[from] == to }
  }

  var holders: [Goose?; rope_count] = [none; rope_count]
  for rope, holder in @holders {
    invariant every from in 0..rope {
      @holders[from] is none or holders[landings[from]] == @holders[from]
    }

    invariant every to: Rope {
      holders[to] is none
        or any from in 0..rope { landings[from] == to and @holders[from] == holders[to] }
    }

    if holder is not none { holders[landings[rope]] = holder }
  }

  Rigging { holders }
}

// A number of ropes clockwise, or counterclockwise if it's negative.
type Steps = Int where -rope_count < it < rope_count

fn along(rope: Rope, steps: Steps) -> Rope { (rope + steps).floor_mod(rope_count) }
