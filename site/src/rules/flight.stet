// The flight, a league at a time.
must not panic

import ./goose { Goose }
import ./load { Pull, Pulls }
import ./palace { Corner, Palace, Weight }
import ./rigging { Rigging, Rope, rope_count }
import ./route { Effort, League, Squall }
import ./training { Bird, Flock, Tiredness, fine, spent }

// The flock has to set the palace down once its strength is under this percentage of the weight.
pub const least_lift = 60

// The tiredness of one ordinary league, for a bird whose load is just equal to its strength.
const league_effort = 850

pub type Status = aloft | arrived | grounded

// `rigging` has only the birds that are still pulling.
pub data Flight {
  flock: Flock,
  rigging: Rigging,
  palace: Palace,
  squalls: List<Squall> = [],
  league: League = 0,
}

pub fn Flight.bird(self, goose: Goose) -> read Bird { @flock[Int(goose)] }

fn Flight.pulls(self) -> Pulls {
  claim every rope in 0..rope_count { (result[rope] > 0) == (@rigging.holders[rope] is not none) }
  claim every rope, holder in @rigging.holders {
    if holder is some(goose) { result[rope] == @flock[Int(goose)].strength() }
  }

  @rigging.holders.map(holder => if holder is some(goose) {
    Pull(@bird(goose).strength())
  } else {
    0
  })
}

// The strength on the ropes, in thousandths of a pound.
pub fn Flight.lift(self) -> Int { @pulls().sum() }

// The pounds on each rope. While any bird is left, the birds that are left carry all of the palace.
pub fn Flight.loads(self) -> List<Int> {
  claim result.size == rope_count
  claim if @rigging.holders.any(holder => holder is not none) { result.sum() == @palace.weight() }
  claim every rope, pounds in result {
    pounds >= 0 and (@rigging.holders[rope] is not none or pounds == 0)
  }

  claim if @rigging.holders.any(holder => holder is not none) {
    every rope: Rope { load.is_fair(result[rope], @palace, @pulls(), rope) }
  }

  pulls = @pulls()
  if pulls.any(pull => pull > 0) { load.share(@palace, pulls) } else { List.filled(rope_count, 0) }
}

pub fn Flight.load_of(self, goose: Goose) -> Weight {
  claim every rope in 0..rope_count { @rigging.holders[rope] != goose or result == @loads()[rope] }
  claim @rigging.has(goose) or result == 0

  @loads()[@rigging.rope_of(goose) else return 0]
}

pub fn Flight.sag(self, corner: Corner) -> Int {
  spec squall = route.squall_at(@squalls, @league)
  claim result
    == load.droop(@palace, @pulls(), corner)
      + (if squall is some(it) and it.corner == corner { 3 } else { 0 })

  is_pressed = route.squall_at(@squalls, @league)?.corner == corner
  load.sag(@palace, @pulls(), corner) + (if is_pressed { route.squall_degrees } else { 0 })
}

pub fn Flight.lowest_corner(self) -> Corner {
  claim every corner: Corner { @sag(corner) <= @sag(result) }

  Corner.all.max_by(corner => @sag(corner)) else never
}

pub fn Flight.status(self) -> Status {
  spec is_held =
    @rigging.holders.any(holder => holder is not none) and @pulls().sum() >= 600 * @palace.weight()
  claim (result == :arrived) == (@league == 100)
  claim (result == :aloft) == (@league < 100 and is_held)

  if @league == route.length { return :arrived }
  if @lift() == 0 or @lift() * 100 < @palace.weight() * fine * least_lift {
    :grounded
  } else {
    :aloft
  }
}

// A bird wants to drop out when it's spent. That depends on nothing but its own tiredness.
pub fn wants_out(bird: Bird) -> Bool {
  claim result == (bird.tiredness == 100 * fine)

  bird.tiredness >= spent
}

// Tiredness grows with the square of the load, so an overloaded bird tires very quickly.
pub fn tiredness_after(bird: Bird, pounds: Weight, effort: Effort) -> Tiredness {
  spec thousandths = pounds * 1_000_000 / bird.strength()
  claim result
    == min(100_000, bird.tiredness + 850 * thousandths * thousandths / 1_000_000 * effort / 100)
  claim result >= bird.tiredness

  strain = pounds * fine * fine / bird.strength()
  min(spent, bird.tiredness + league_effort * strain * strain / (fine * fine) * effort / 100)
}

// A lighter load or an easier league never tires a bird more.
pub proof fn easier_is_never_worse(
  bird: Bird,
  light: Weight,
  heavy: Weight,
  calm: Effort,
  rough: Effort,
) {
  require light <= heavy and calm <= rough
  claim tiredness_after(bird, light, calm) <= tiredness_after(bird, heavy, rough)

  spec less = light * 1_000_000 / bird.strength()
  spec more = heavy * 1_000_000 / bird.strength()
  prove 850 * less * less / 1_000_000 <= 850 * more * more / 1_000_000
}

// Flies one league. The birds tire, the furniture slides if a corner is low, and then those who are
// spent let go, unless they've arrived.
pub fn Flight.advance(edit self) {
  require @league < route.length
  claim @league == old @league + 1
  claim @palace.weight() == old @palace.weight() and @palace.halts == old @palace.halts
  claim @palace.furniture.size == old @palace.furniture.size
  claim @squalls == old @squalls

  // Flying neither builds a bird's strength nor wears it down.
  claim every goose: Goose {
    @bird(goose) == Bird { ..(old self).bird(goose), tiredness: @bird(goose).tiredness }
  }

  // Before the last league, a bird lets go just when it or its mate is spent. In the last, nobody
  // does. No empty rope is ever taken up.
  claim every rope in 0..rope_count {
    before = (old @rigging).holders[rope]
    lets_go = @league < 100 and before is some(goose) and leaves(@flock, goose)
    @rigging.holders[rope] == if lets_go { none } else { before }
  }

  // A piece stays put unless some corner is weak enough to loosen it.
  claim every i, item in (old @palace).furniture {
    @palace.furniture[i] == item or any corner: Corner { (old self).sag(corner) > item.piece.grip }
  }

  // Loose pieces do move, and only toward the lowest corner.
  spec lowest = (old self).lowest_corner()
  claim palace.slid_toward(lowest, old @palace, @palace)
  claim palace.loose_pieces_moved(lowest, (old self).sag(lowest), old @palace, @palace)

  // A bird is tired by its own load alone, and one that has no rope isn't tired at all.
  claim every goose: Goose {
    before = (old self).bird(goose)
    effort = route.effort_at(@squalls, old @league)
    @bird(goose).tiredness
      == if (old @rigging).has(goose) {
        tiredness_after(before, (old self).load_of(goose), effort)
      } else {
        before.tiredness
      }
  }

  low = @lowest_corner()
  degrees = @sag(low)
  @flock = Goose.all.map(goose => @bird_after_league(goose))
  @palace.tip(low, degrees)
  @league += 1
  if @league < route.length { @rigging = without_spent(@rigging, @flock) }
}

spec fn leaves(flock: Flock, goose: Goose) -> Bool {
  flock[Int(goose)].tiredness == spent
    or (goose.mate() is some(mate) and flock[Int(mate)].tiredness == spent)
}

fn Flight.bird_after_league(self, goose: Goose) -> Bird {
  var bird = copy @bird(goose)
  if @rigging.has(goose) {
    bird.tiredness = tiredness_after(bird, @load_of(goose), route.effort_at(@squalls, @league))
  }

  bird
}

fn without_spent(take rigging: Rigging, flock: Flock) -> Rigging {
  for goose in Goose.all {
    if wants_out(flock[Int(goose)]) { rigging.release(goose) }
  }

  rigging
}

// Where a flight that's about to set out is standing. Whatever is said or judged differently at a
// halt goes by this.
pub type Ground = lawn | halt

pub fn Flight.ground(self) -> Ground {
  if @league == 0 { :lawn } else { :halt }
}

pub fn Flight.halts_left(self) -> Int { route.most_halts - @palace.halts }

pub fn Flight.can_halt(self) -> Bool {
  claim result == (@league is 40 | 60 | 85 and @status() == :aloft and @palace.halts < 2)

  route.landing_place_at(@league) is not none and @status() == :aloft and @halts_left() > 0
}

// The flight on the ground, with the ropes that the keeper has given out there.
pub fn Flight.after_halt(self, ropes: Rigging) -> Flight {
  require @can_halt()
  claim result.league == @league and result.squalls == @squalls and result.rigging == ropes
  claim result.palace == @palace.after_halt()
  claim every goose: Goose { result.bird(goose) == @bird(goose).after_halt() }

  // So whoever is given a rope, no spent bird has to take off.
  claim every goose: Goose { not wants_out(result.bird(goose)) }

  flock = @flock.map(bird => bird.after_halt())
  Flight { ..self, flock, rigging: ropes, palace: @palace.after_halt() }
}

// The league at which a bird would be spent, if it set out from the league `from` in still air, and
// never halted or had its load changed. It's none if the bird would last all the way, as one that's
// spent in the last league has.
pub fn spent_at(starting: Bird, pounds: Weight, from: League = 0) -> League? {
  claim if result is some(league) { from < league < 100 }

  var bird = starting
  for league in from..route.length - 1 {
    bird.tiredness = tiredness_after(bird, pounds, route.effort_at([], league))
    if wants_out(bird) { return league + 1 }
  }

  none
}

// The most whole pounds that a bird could carry the rest of the way in still air.
pub fn capacity(bird: Bird, from: League = 0) -> Weight {
  claim result == 0 or spent_at(bird, result, from: from) is none
  claim result == palace.most_pounds or spent_at(bird, result + 1, from: from) is not none
  claim terminates

  var enough = 0, too_much = palace.most_pounds + 1
  while too_much - enough > 1 {
    middle = (enough + too_much) / 2
    if spent_at(bird, middle, from: from) is none { enough = middle } else { too_much = middle }
  }

  enough
}

pub fn Flight.capacity_of(self, goose: Goose) -> Weight { capacity(@bird(goose), from: @league) }

// The next squall on the way, unless they've all begun.
pub fn Flight.squall_ahead(self) -> Squall? {
  @squalls.first_where(squall => squall.start >= @league)
}
