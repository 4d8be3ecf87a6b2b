// A diligent keeper, who improves a plan and the ropes by trial and error. Tests use it to show
// that the game can be won, and to reach a good flight.
import random { Rng }
import ./flight
import ./goose { Goose }
import ./journey { Journey }
import ./route { LandingPlace }
import ./season { Residence }
import ./summer { Block, Cell, Summer }
import ./training { Outing, spent }

// About how many pounds the flock could carry all the way.
fn worth(summer: Summer) -> F64 {
  flock = summer.timeline()[12]
  Goose.all.filter(goose => summer.plan.can_fly(goose, 12)).sum(goose => {
    bird = flock[Int(goose)]
    F64(bird.strength()) * (1.0 - F64(bird.tiredness) / F64(spent)).sqrt()
  })
}

fn improve_plan(edit summer: Summer, edit rng: Rng, tries: Int) {
  var best = worth(summer)
  for _ in 0..tries {
    from = Cell { goose: Goose.all[rng.below(11)], week: rng.between(summer.passed, 11) }
    to = Cell {
      ..from,
      goose: if rng.chance(0.5) { from.goose.mate() else from.goose } else { from.goose },
    }

    var trial = copy summer
    trial.paint(Block { from, to }, Outing.all[rng.below(5)])
    score = worth(trial)
    if score >= best { (summer, best) = (trial, score) }
  }
}

// Lower is better: every bird on a rope, none overloaded, and no corner low.
fn worry(flight: flight.Flight) -> Int {
  loads = flight.loads()
  var hardest = 0
  for rope, holder in flight.rigging.holders {
    bird = flight.bird(holder else continue)
    strain = loads[rope] * 100_000 / bird.strength()
    hardest = max(hardest, bird.tiredness / 1000 + 85 * strain * strain / 10_000)
  }

  1000 * (11 - flight.rigging.crew().size) + hardest + 4 * flight.sag(flight.lowest_corner())
}

fn improve_ropes(edit summer: Summer, edit rng: Rng, tries: Int) {
  var flight = summer.departure()
  for _ in 0..tries {
    var trial = copy flight
    for _ in 0..=rng.below(3) {
      trial.rigging.seat_keeping_crew(Goose.all[rng.below(11)], rng.below(12))
    }

    if worry(trial) <= worry(flight) { flight = trial }
  }

  for rope, holder in flight.rigging.holders { summer.give_rope(holder else continue, rope) }
}

fn block(first: Goose, last: Goose, weeks: Int) -> Block {
  Block { from: Cell { goose: first, week: 0 }, to: Cell { goose: last, week: weeks - 1 } }
}

fn raise_goslings(edit summer: Summer) {
  for mother in [Goose.agatha, :clover, :edith] { summer.paint(block(mother, mother, 4), :nursery) }
}

// Plays a summer up to the day of departure, knowing only what a player would.
pub fn well_kept(seed: u32, residence: Residence) -> Summer {
  var summer = Summer(seed, residence), rng = random.new(seed)
  raise_goslings(edit summer)
  improve_plan(edit summer, edit rng, 1500)
  for _ in 0..12 {
    improve_plan(edit summer, edit rng, 200)
    summer.pass_week()
  }

  improve_ropes(edit summer, edit rng, 2000)
  summer
}

// A first attempt: the mothers raise the goslings, everyone else flies laps, all rest for the last
// two weeks, and the ropes are given out in the order of the list.
pub fn plainly_kept(seed: u32, residence: Residence) -> Summer {
  var summer = Summer(seed, residence)
  summer.paint(block(:agatha, :horace, 10), :laps)
  raise_goslings(edit summer)
  for rope, goose in Goose.all { summer.give_rope(goose, rope) }
  for _ in 0..12 { summer.pass_week() }
  summer
}

pub fn flown_nonstop(take summer: Summer) -> Summer {
  summer.leave()
  for place in LandingPlace.all { summer.fly_on(place) }
  summer
}

fn crowns(summer: Summer) -> Int { Journey(summer.departure()).crowns() }

test "a diligent keeper wins every crown, even with the heaviest palace" {
  set_time_limit(120s)
  for seed in 0..20 { expect crowns(well_kept(u32(seed), :folly)) == 3 }
}

test "with good ropes, a plain plan is enough for the lodge but not for the folly" {
  for seed in 0..10 {
    var lodge = plainly_kept(u32(seed), :lodge), folly = plainly_kept(u32(seed), :folly)
    var rng = random.new(seed)
    improve_ropes(edit lodge, edit rng, 2000)
    improve_ropes(edit folly, edit rng, 2000)
    expect crowns(lodge) > 0 and crowns(folly) == 0
  }
}

test "a flock that never practices or never rests can't carry even the lodge" {
  for seed in 0..10 {
    for outing in [Outing.rest, :haul] {
      var summer = Summer(u32(seed), :lodge), rng = random.new(seed)
      summer.paint(block(:agatha, :horace, 12), outing)
      raise_goslings(edit summer)
      for _ in 0..12 { summer.pass_week() }
      improve_ropes(edit summer, edit rng, 1000)
      expect crowns(summer) == 0
    }
  }
}
