// One game: all that the keeper has decided so far. It's what is saved, and the rest is worked out
// from it.
must not panic

import json { Json }
import ./flight { Flight }
import ./goose { Goose, flock_size }
import ./plan { Plan, Timeline }
import ./rigging { Rigging, Rope }
import ./season { Residence, Season, Week, WeeksPassed, weeks }
import ./training { Outing }

// One goose's week in the plan.
pub data Cell { goose: Goose, week: Week }

// The rectangle of cells that has these two at opposite corners.
pub data Block { from: Cell, to: Cell }

pub fn Block.has(self, goose: Goose, week: Week) -> Bool {
  is_between(Int(goose), Int(@from.goose), Int(@to.goose))
    and is_between(week, @from.week, @to.week)
}

fn is_between(n: Int, a: Int, b: Int) -> Bool { min(a, b) <= n <= max(a, b) }

pub type Summer {
  pub readonly seed: u32,
  pub readonly residence: Residence,
  pub readonly passed: WeeksPassed = 0,
  pub readonly plan: Plan = Plan {},
  pub readonly rigging: Rigging = Rigging(),
  pub readonly has_left: Bool = false,
}
  claim if @has_left { @passed == weeks }

pub Summer is Json

pub fn Summer.new(seed: u32, residence: Residence) -> Summer { Summer { seed, residence } }

pub fn Summer.season(self) -> Season { Season(@seed, @residence) }

pub fn Summer.timeline(self) -> Timeline { @plan.timeline(@season(), @passed) }

// Plans an outing for a block of cells. Weeks that have passed stay as they were.
pub fn Summer.paint(edit self, block: Block, outing: Outing) {
  claim every goose: Goose {
    every week: Week {
      is_painted = block.has(goose, week) and week >= @passed and plan.suits(goose, outing)
      @plan.at(goose, week) == if is_painted { outing } else { (old @plan).at(goose, week) }
    }
  }

  @plan = Plan {
    outings: List.filled_by(flock_size, i => @painted_row(Goose.all[i], block, outing)),
  }
}

fn Summer.painted_row(self, goose: Goose, block: Block, outing: Outing) -> plan.Row {
  List.filled_by(weeks, week => {
    is_painted = block.has(goose, week) and week >= @passed and plan.suits(goose, outing)
    if is_painted { outing } else { @plan.at(goose, week) }
  })
}

pub fn Summer.pass_week(edit self) {
  if @passed < weeks { @passed += 1 }
}

pub fn Summer.give_rope(edit self, goose: Goose, rope: Rope) {
  if @has_left or not @plan.can_fly(goose, weeks) { return }
  @rigging = @without_nestlings()
  @rigging.trade(goose, rope)
}

// The geese who will be able to fly on the day.
pub fn Summer.fliers(self) -> List<Goose> { Goose.all.filter(goose => @plan.can_fly(goose, weeks)) }

// Finds ropes for the fliers who have none, with no thought for balance. The pairs go first, since
// they're harder to fit.
pub fn Summer.fill_ropes(edit self) {
  if @has_left { return }
  @rigging = @without_nestlings()
  for goose in @fliers().sorted_by(goose => goose.mate() is none) { @rigging.seat(goose) }
}

pub fn Summer.stand_down(edit self, goose: Goose) {
  if not @has_left { @rigging.release(goose) }
}

// A change of plan can leave a rope with a gosling that won't have fledged. It rides indoors, and
// its rope counts as empty.
fn Summer.without_nestlings(self) -> Rigging {
  var rigging = copy @rigging
  for goose in Goose.all {
    if not @plan.can_fly(goose, weeks) { rigging.release(goose) }
  }

  rigging
}

// The flight as it would begin if the plan were kept.
pub fn Summer.departure(self) -> Flight {
  season = @season()
  Flight {
    flock: @timeline()[weeks],
    rigging: @without_nestlings(),
    palace: season.palace(@passed),
    squalls: season.squalls,
  }
}

pub fn Summer.leave(edit self) {
  if @passed == weeks { @has_left = true }
}

// Goes back to the morning of departure, for another try at the ropes.
pub fn Summer.return_to_ropes(edit self) { @has_left = false }

// Goes back to the first week, and keeps the plan and the ropes to improve on.
pub fn Summer.return_to_june(edit self) {
  @has_left = false
  @passed = 0
}
