// One game: all that the keeper has decided so far. It's what is saved, and the rest is worked out
// from it.
must not panic

import json { Json }
import ./choice { Choices, nonstop, undecided }
import ./flight { Flight }
import ./goose { Goose, flock_size }
import ./journey { Journey }
import ./plan { Plan, Timeline }
import ./rigging { Rigging, Rope, Swap }
import ./route { LandingPlace }
import ./season { Residence, Season, Week, WeeksPassed, weeks }
import ./steadying
import ./training { Outing }

// One goose's week in the plan.
pub data Cell { goose: Goose, week: Week }

// The rectangle of cells that has these two at opposite corners.
pub data Block { from: Cell, to: Cell }

pub fn Block.has(self, goose: Goose, week: Week) -> Bool {
  is_between(Int(goose), Int(@from.goose), Int(@to.goose))
    and is_between(week, @from.week, @to.week)
}

fn is_between(n: Int, a: Int, b: Int) -> Bool { min(a, b) <= n <= max(a, b) }

pub type Summer {
  pub readonly seed: u32,
  pub readonly residence: Residence,
  pub readonly passed: WeeksPassed = 0,
  pub readonly plan: Plan = Plan {},
  pub readonly rigging: Rigging = Rigging(),
  pub readonly has_left: Bool = false,
  // A summer that was saved before there were halts has flown on everywhere.
  pub readonly choices: Choices = nonstop,
}
  claim if @has_left { @passed == weeks }
  // Only a goose that has fledged has a rope at a halt.
  claim every chosen in @choices {
    if chosen.ropes() is some(ropes) { @has_left and all_fledged(@plan, ropes) }
  }
  claim every method { @seed == old @seed and @residence == old @residence }
  // Nothing changes the plan or departure day's ropes once the palace has left.
  claim every method {
    if old @has_left {
      @rigging == old @rigging and plan.agree_before(old @plan, @plan, weeks)
    }
  }
  // Short of starting again from June, nothing turns back time or replans a week that has passed.
  claim every method except [return_to_june] { carries_on(old self, self) }
  // Each move keeps to its own part of the summer.
  claim every method except [paint] { @plan == old @plan }
  claim every method except [give_rope, fill_ropes, stand_down, steady] { @rigging == old @rigging }
  claim every method except [pass_week, return_to_june] { @passed == old @passed }
  claim every method except [leave, return_to_ropes, return_to_june] { @has_left == old @has_left }
  // Short of going back to before the palace left, a choice that's settled stays so.
  claim every method except [return_to_ropes, return_to_june] {
    if old @has_left { choice.keeps_settled(old @choices, @choices) }
  }

fn all_fledged(kept: Plan, ropes: Rigging) -> Bool {
  Goose.all.all(goose => not ropes.has(goose) or kept.can_fly(goose, weeks))
}

spec fn carries_on(before: Summer, after: Summer) -> Bool {
  after.seed == before.seed
    and after.residence == before.residence
    and after.passed >= before.passed
    and plan.agree_before(before.plan, after.plan, before.passed)
}

// So the flock of each week that has been played stays as it was.
pub proof fn played_weeks_stand(before: Summer, after: Summer, done: WeeksPassed, goose: Goose) {
  require carries_on(before, after) and done <= before.passed
  claim after.timeline()[done][Int(goose)] == before.timeline()[done][Int(goose)]

  plan.the_past_stands(
    before.season(),
    before.plan,
    before.passed,
    after.plan,
    after.passed,
    goose,
    done,
  )
}

pub Summer is Json

pub fn Summer.new(seed: u32, residence: Residence) -> Summer {
  Summer { seed, residence, choices: undecided }
}

pub fn Summer.season(self) -> Season { Season(@seed, @residence) }

pub fn Summer.timeline(self) -> Timeline { @plan.timeline(@season(), @passed) }

// Plans an outing for a block of cells. Weeks that have passed stay as they were.
pub fn Summer.paint(edit self, block: Block, outing: Outing) {
  claim every goose: Goose {
    every week: Week {
      is_painted = block.has(goose, week) and week >= @passed and plan.suits(goose, outing)
      @plan.at(goose, week) == if is_painted { outing } else { (old @plan).at(goose, week) }
    }
  }

  @plan = Plan {
    outings: List.filled_by(flock_size, i => @painted_row(Goose.all[i], block, outing)),
  }
}

fn Summer.painted_row(self, goose: Goose, block: Block, outing: Outing) -> plan.Row {
  List.filled_by(weeks, week => {
    is_painted = block.has(goose, week) and week >= @passed and plan.suits(goose, outing)
    if is_painted { outing } else { @plan.at(goose, week) }
  })
}

pub fn Summer.pass_week(edit self) {
  claim @passed == min(old @passed + 1, weeks) and @plan == old @plan

  if @passed < weeks { @passed += 1 }
}

// Where the keeper has chosen to halt, and hasn't yet taken off.
pub fn Summer.halted_at(self) -> LandingPlace? {
  if not @has_left { return none }
  LandingPlace.all.first_where(place => @choices[Int(place)] is :halted(_))
}

fn Summer.is_on_ground(self) -> Bool { not @has_left or @halted_at() is not none }

// The ropes that the keeper's moves change. They're departure day's, unless the palace has halted.
pub fn Summer.ropes(self) -> Rigging {
  if @halted_at() is some(place) and @choices[Int(place)] is :halted(ropes) {
    ropes
  } else {
    @rigging
  }
}

fn Summer.with_ropes(take self, ropes: Rigging) -> Summer {
  proved require not @has_left or all_fledged(@plan, ropes)
  claim result.ropes() == ropes and result.halted_at() == old @halted_at()

  place = @halted_at() else return Summer { ..self, rigging: ropes }
  var choices = copy @choices
  choices[Int(place)] = :halted(ropes)
  Summer { ..self, choices }
}

pub fn Summer.give_rope(edit self, goose: Goose, rope: Rope) {
  spec is_allowed = old @is_on_ground() and plan.has_fledged(old @plan, goose, weeks)
  claim if is_allowed { @ropes().holders[rope] == goose } else { identical(self, old self) }

  // It never takes a goose that can fly off the ropes.
  claim every other: Goose {
    if (old @ropes()).has(other) and plan.has_fledged(@plan, other, weeks) { @ropes().has(other) }
  }

  if not @is_on_ground() or not @plan.can_fly(goose, weeks) { return }
  var ropes = @without_nestlings(@ropes())
  ropes.seat_keeping_crew(goose, rope)
  self = @with_ropes(ropes)
}

// The geese who will be able to fly on the day.
pub fn Summer.fliers(self) -> List<Goose> { Goose.all.filter(goose => @plan.can_fly(goose, weeks)) }

// Finds ropes for the fliers who have none, with no thought for balance. The pairs go first, since
// they're harder to fit.
pub fn Summer.fill_ropes(edit self) {
  // It moves nobody who can fly.
  claim every rope, holder in (old @ropes()).holders {
    if holder is some(goose) and plan.has_fledged(@plan, goose, weeks) {
      @ropes().holders[rope] == goose
    }
  }

  if not @is_on_ground() { return }
  var ropes = @without_nestlings(@ropes())
  for goose in @fliers().sorted_by(goose => goose.mate() is none) {
    invariant rigging.keeps_places(@without_nestlings(@ropes()), ropes)

    ropes.seat_if_room(goose)
  }

  self = @with_ropes(ropes)
}

pub fn Summer.stand_down(edit self, goose: Goose) {
  claim if old @is_on_ground() { not @ropes().has(goose) }

  // Nobody else loses a rope, but for its mate.
  claim every rope, holder in (old @ropes()).holders {
    holder == goose or holder == goose.mate() or @ropes().holders[rope] == holder
  }

  if not @is_on_ground() { return }
  var ropes = @ropes()
  ropes.release(goose)
  self = @with_ropes(ropes)
}

// The flight that the ropes are being given out for, on the lawn or at a halt. There's none while
// the palace is in the air, or once its flight is over.
pub fn Summer.flight_on_ground(self) -> Flight? {
  claim match @journey() {
    none => result == @departure()
    some(flown) => if @halted_at() is some(place) and flown.waiting_at() == place {
      result == flown.end()
    } else {
      result is none
    }
  }

  flown = @journey() else return @departure()
  place = try @halted_at()
  if flown.waiting_at() == place { flown.end() } else { none }
}

// The swap that `steady` would make.
pub fn Summer.steadying_swap(self) -> Swap? {
  claim match @flight_on_ground() {
    some(flight) => result == steadying.best_swap(flight)
    none => result is none
  }

  steadying.best_swap(try @flight_on_ground())
}

// A nestling's rope counts as empty, so a goose may move there. The nestling gets the rope that it
// left, in case the plan changes back.
pub fn Summer.steady(edit self) {
  spec chosen = (old self).steadying_swap()
  claim if chosen is some(swap) {
    rigging.is_swap(old @ropes(), swap, @ropes()) and rigging.same_crew(old @ropes(), @ropes())
  } else {
    identical(self, old self)
  }

  claim if chosen is some(swap) {
    (old self).flight_on_ground() is some(before)
      and @flight_on_ground() is some(after)
      and steadying.is_steadied(before, swap, after)
  }

  swap = @steadying_swap() else return
  ropes = @ropes().swapped(swap) else never
  proof the_swap_shows(self, swap, ropes)
  self = @with_ropes(ropes)
}

// Swapping the ropes that are saved makes the same swap in the flight, and changes no more of it.
proof fn the_swap_shows(summer: Summer, swap: Swap, ropes: Rigging) {
  require summer.ropes().swapped(swap) == ropes

  spec changed = summer.with_ropes(ropes)
  claim if summer.flight_on_ground() is some(before) {
    before.rigging.swapped(swap) is some(shown)
      and changed.flight_on_ground() == Flight { ..before, rigging: shown }
  }

  if summer.halted_at() is some(place) {
    prove changed.departure() == summer.departure()
    if summer.journey() is some(was)
        and changed.journey() is some(now)
        and was.waiting_at() == place {
      journey.only_the_ropes_change(was, now, place, ropes)
    }
  }
}

// A change of plan can leave a rope with a gosling that won't have fledged. It rides indoors, and
// its rope counts as empty.
fn Summer.without_nestlings(self, ropes: Rigging) -> Rigging {
  claim every rope: Rope { result.holders[rope] == flier_on(@plan, ropes, rope) }

  var rigging = copy ropes
  for goose in Goose.all {
    if not @plan.can_fly(goose, weeks) { rigging.release(goose) }
  }

  rigging
}

spec fn flier_on(kept: Plan, ropes: Rigging, rope: Rope) -> Goose? {
  goose = try ropes.holders[rope]
  if plan.has_fledged(kept, goose, weeks) { goose } else { none }
}

// The flight as it would begin on the lawn if the plan were kept, with the furniture that has come
// so far.
pub fn Summer.departure(self) -> Flight {
  claim result.league == 0 and result.squalls == @season().squalls
  claim result.palace == @season().palace(@passed) and result.palace.shell == @residence.shell
  claim every rope: Rope {
    result.rigging.holders[rope] == flier_on(@plan, @rigging, rope)
  }

  claim every goose: Goose {
    result.bird(goose) == plan.condition(@plan, @season(), @passed, goose, weeks)
  }

  season = @season()
  Flight {
    flock: @timeline()[weeks],
    rigging: @without_nestlings(@rigging),
    palace: season.palace(@passed),
    squalls: season.squalls,
  }
}

pub fn Summer.leave(edit self) {
  claim if old @has_left or @passed < weeks {
    identical(self, old self)
  } else {
    identical(self, Summer { ..old self, has_left: true, choices: undecided })
  }

  if @has_left or @passed < weeks { return }
  @has_left = true
  @choices = undecided
}

// The flight so far, once the palace has left. It's what the page plays and the Queen judges.
pub fn Summer.journey(self) -> Journey? {
  claim (result is not none) == @has_left
  claim if result is some(flown) {
    flown.states[0] == @departure() and flown.choices == @choices
  }

  if @has_left { Journey(@departure(), choices: @choices) } else { none }
}

// The flight, if it's over this place and waiting for a choice. Each choice names its place, since
// another tab may have gone on to the next.
fn Summer.waiting_over(self, place: LandingPlace) -> Flight? {
  claim (result is not none)
    == (@choices[Int(place)] == :open and @journey() is some(flown) and flown.waiting_at() == place)

  claim if result is some(flight) {
    @journey() is some(flown) and flight == flown.at(flown.leagues())
  }

  claim if result is some(flight) { all_fledged(@plan, flight.rigging) }

  flown = try @journey()
  prove every goose: Goose {
    plan.has_fledged(@plan, goose, weeks) or not flown.end().rigging.has(goose)
  } by {
    if not plan.has_fledged(@plan, goose, weeks) {
      nestlings_never_pull(self, flown, flown.leagues(), goose)
    }
  }

  if flown.waiting_at() == place and @choices[Int(place)] == :open { flown.end() } else { none }
}

pub fn Summer.fly_on(edit self, place: LandingPlace) {
  claim every other: LandingPlace {
    is_chosen = other == place and (old self).waiting_over(place) is not none
    @choices[Int(other)] == if is_chosen { :flew_on } else { (old @choices)[Int(other)] }
  }

  if @waiting_over(place) is not none { @choices[Int(place)] = :flew_on }
}

// Those who are still pulling keep their ropes, and the rest catch up without any.
pub fn Summer.halt(edit self, place: LandingPlace) {
  claim every other: LandingPlace {
    if other == place and (old self).waiting_over(place) is some(flight) {
      @choices[Int(other)] == :halted(flight.rigging)
    } else {
      @choices[Int(other)] == (old @choices)[Int(other)]
    }
  }

  if @waiting_over(place) is some(flight) { @choices[Int(place)] = :halted(flight.rigging) }
}

pub fn Summer.take_off(edit self, place: LandingPlace) {
  claim every other: LandingPlace {
    before = (old @choices)[Int(other)]
    @choices[Int(other)]
      == if other == place and before is :halted(ropes) { :took_off(ropes) } else { before }
  }

  if @choices[Int(place)] is :halted(ropes) { @choices[Int(place)] = :took_off(ropes) }
}

// At no league does a gosling that hasn't fledged hold a rope, or carry anything.
pub proof fn nestlings_never_pull(summer: Summer, flown: Journey, league: Int, goose: Goose) {
  require flown.states[0] == summer.departure() and flown.choices == summer.choices
  require 0 <= league < flown.states.size
  require not plan.has_fledged(summer.plan, goose, weeks)
  claim not flown.states[league].rigging.has(goose) and flown.states[league].load_of(goose) == 0
  claim not flown.leaving(league).rigging.has(goose)

  journey.ropes_are_given(flown, league, goose)
}

// Goes back to the morning of departure, for another try at the ropes.
pub fn Summer.return_to_ropes(edit self) {
  claim not @has_left and @choices == undecided

  @has_left = false
  @choices = undecided
}

// Goes back to the first week, and keeps the plan and the ropes to improve on.
pub fn Summer.return_to_june(edit self) {
  claim identical(self, Summer { ..old self, passed: 0, has_left: false, choices: undecided })

  @return_to_ropes()
  @passed = 0
}
