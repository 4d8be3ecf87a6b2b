import json
import ./fixtures { halted_without_wren, weeks_of }
import ./keeper

test "a block can be drawn from any of its corners" {
  var summer = Summer(1, :lodge)
  summer.paint(
    Block { from: Cell { goose: :horace, week: 3 }, to: Cell { goose: :gertrude, week: 2 } },
    :haul,
  )
  expect summer.plan.outings[9][..5] == [:rest, :rest, :haul, :haul, :rest]
  expect summer.plan.outings[10] == summer.plan.outings[9]
  expect summer.plan.outings[8].all(outing => outing == :rest)
}

test "nothing that's planned later changes the weeks that have passed" (
  seed: u32,
  early: List<(Block, Outing)>,
  late: List<(Block, Outing)>,
  passed: WeeksPassed,
) {
  var summer = Summer(seed, :lodge)
  for (block, outing) in early { summer.paint(block, outing) }
  for _ in 0..passed { summer.pass_week() }
  before = summer.timeline()
  for (block, outing) in late { summer.paint(block, outing) }
  summer.pass_week()
  expect summer.timeline()[..passed + 1] == before[..passed + 1]
}

test "a gosling fledges after four weeks with either parent, and only then can it practice" {
  var summer = Summer(1, :lodge)
  summer.paint(weeks_of(:pip, 0, 11), :laps)
  summer.paint(weeks_of(:agatha, 0, 1), :nursery)
  summer.paint(weeks_of(:barnaby, 1, 2), :nursery)
  summer.paint(weeks_of(:clover, 3, 3), :nursery)
  expect summer.plan.care(:pip, 12) == 3
  expect summer.timeline()[12][2].earned == 0

  summer.paint(weeks_of(:barnaby, 5, 5), :nursery)
  expect summer.timeline()[6][2].earned == 0
  expect summer.timeline()[7][2].earned == 9000
}

test "a gosling whose care is dropped from the plan doesn't fly, and its rope can be filled" {
  var summer = Summer(1, :lodge)
  summer.paint(weeks_of(:agatha, 0, 3), :nursery)
  summer.paint(weeks_of(:digby, 8, 11), :nursery)
  summer.give_rope(:pip, 0)
  summer.give_rope(:moss, 5)
  summer.paint(weeks_of(:agatha, 3, 3), :rest)
  expect summer.departure().rigging.crew() == [:moss]
  summer.give_rope(:pip, 5)
  expect summer.departure().rigging.crew() == [:moss]
  summer.fill_ropes()
  expect summer.rigging.holders[0] == :edith
}

test "when geese make room, the rope of a gosling that won't fledge counts as empty" {
  var summer = Summer(1, :lodge)
  summer.paint(weeks_of(:agatha, 0, 3), :nursery)
  summer.give_rope(:pip, 1)
  summer.give_rope(:gertrude, 0)
  summer.paint(weeks_of(:agatha, 3, 3), :rest)
  summer.give_rope(:horace, 0)
  expect summer.rigging.crew() == [:horace, :gertrude] and summer.rigging.holders[1] == :gertrude
}

test "the palace leaves only after the last week, and then the ropes are fixed" {
  var summer = Summer(1, :lodge)
  for _ in 0..11 { summer.pass_week() }
  summer.leave()
  expect not summer.has_left
  summer.give_rope(:horace, 0)
  for _ in 0..3 { summer.pass_week() }
  summer.leave()
  summer.stand_down(:horace)
  summer.give_rope(:gertrude, 1)
  summer.fill_ropes()
  expect summer.has_left and summer.passed == 12 and summer.rigging.crew() == [:horace]
  expect json.try_decode<Summer>(json.encode(summer)) == summer
}

test "mates tire less only on the same outing" {
  // In summer 1 Digby is steady, and the first week is fair. Laps cost him 24%, or a fifth less.
  for (outing, tiredness) in [(Outing.laps, 19_200), (:haul, 24_000), (:rest, 24_000)] {
    var summer = Summer(1, :lodge)
    summer.paint(weeks_of(:digby, 0, 0), :laps)
    summer.paint(weeks_of(:clover, 0, 0), outing)
    expect summer.timeline()[1][Int(Goose.digby)].tiredness == tiredness
  }
}

test "filling the ropes leaves out only a pair for whom no two neighboring ropes are empty" (
  raised: List<Goose>,
  moves: List<(Goose, Rope)>,
) {
  var summer = Summer(1, :lodge)
  for parent in raised { summer.paint(weeks_of(parent, 0, 3), :nursery) }
  for (goose, rope) in moves { summer.give_rope(goose, rope) }
  summer.fill_ropes()
  holders = summer.rigging.holders
  has_gap = any rope in 0..12 { holders[rope] is none and holders[(rope + 1) % 12] is none }
  for goose in summer.fliers() {
    expect summer.rigging.has(goose) or (goose.mate() is not none and not has_gap)
  }
}

test "two pairs fill four empty ropes that run around the Clock tower" {
  var summer = Summer(1, :lodge)
  for parent in [Goose.agatha, :clover, :edith] { summer.paint(weeks_of(parent, 0, 3), :nursery) }
  moves: List<(Goose, Rope)> = [
    (:pip, 3), (:edith, 4), (:moss, 6), (:wren, 7), (:gertrude, 8), (:horace, 10),
  ]
  for (goose, rope) in moves { summer.give_rope(goose, rope) }
  summer.fill_ropes()
  expect summer.rigging.crew().size == 11
}

// The most pairs, up to `waiting`, that any choice of neighboring ropes would seat.
fn pairs_that_fit(empty: [Int], waiting: Int) -> Int {
  if waiting == 0 { return 0 }
  var most = 0
  for rope in empty {
    beside = (rope + 1) % 12
    if not empty.has(beside) { continue }
    rest = empty.filter(other => other != rope and other != beside)
    most = max(most, 1 + pairs_that_fit(rest, waiting - 1))
  }

  most
}

test "filling seats as many as any seating could, whichever ropes the single geese hold" {
  taken = each(0..4096)
  every_rope = List.filled_by(12, rope => rope)
  ropes = every_rope.filter(rope => (taken >> rope) & 1 == 1)
  singles = Goose.all.filter(goose => goose.mate() is none)
  if ropes.size > singles.size { return }
  var summer = Summer(1, :lodge)
  for parent in [Goose.agatha, :clover, :edith] { summer.paint(weeks_of(parent, 0, 3), :nursery) }
  for i, rope in ropes { summer.give_rope(singles[i], rope) }
  summer.fill_ropes()
  empty = every_rope.filter(rope => not ropes.has(rope))
  expect summer.rigging.crew().size == singles.size + 2 * pairs_that_fit(empty, 3)
}

test "at a halt, a grown goose that set out with no rope can have one, but not a nestling" {
  var summer = halted_without_wren()
  summer.give_rope(:wren, 8)
  expect summer == halted_without_wren() and summer.ropes().crew().size == 9
  if each(true, false) { summer.fill_ropes() } else { summer.give_rope(:horace, 8) }
  summer.take_off(:foothills)
  crew = summer.journey()?.at(41).rigging.crew() else []
  expect crew.size == 10 and not crew.has(:wren)
}

test "a save that gives a nestling a rope at a halt isn't read" {
  var summer = halted_without_wren()
  summer.give_rope(:horace, 8)
  expect json.try_decode<Summer>(json.encode(summer)) == summer
  expect json.try_decode<Summer>(json.encode(summer).replace("horace", "wren")) is none
}

test "README.md's first summer sets out with every goose and reaches league 40, whatever the flock" (
  seed: u32,
) {
  var summer = Summer(seed, :lodge)
  for goose in Goose.all { summer.paint(weeks_of(goose, 0, 9), :laps) }
  for mother in [Goose.agatha, :clover, :edith] { summer.paint(weeks_of(mother, 0, 3), :nursery) }
  for _ in 0..12 { summer.pass_week() }
  summer.fill_ropes()
  while summer.steadying_swap() is not none { summer.steady() }
  expect journey.take_off_event(summer.departure()) == :lifts_off(840, 11)
  summer.leave()
  expect summer.journey()?.waiting_at() == :foothills
}

type Move =
  | fly_on(LandingPlace)
  | halt(LandingPlace)
  | take_off(LandingPlace)
  | give(Goose, Rope)
  | stand_down(Goose)
  | fill
  | steady
  | leave

test "no move on the way, in turn or out of it, changes a league that's flown or what's logged" (
  seed: u32,
  moves: [Move; 40],
) {
  var summer = keeper.plainly_kept(seed, :lodge)
  summer.leave()
  var before = summer.journey() else panic("it has left")
  for move in moves {
    match move {
      :fly_on(place) => summer.fly_on(place)
      :halt(place) => summer.halt(place)
      :take_off(place) => summer.take_off(place)
      :give(goose, rope) => summer.give_rope(goose, rope)
      :stand_down(goose) => summer.stand_down(goose)
      :fill => summer.fill_ropes()
      :steady => summer.steady()
      :leave => summer.leave()
    }

    after = summer.journey() else panic("it has left")
    expect after.states[..before.states.size] == before.states
    expect after.log[..before.log.size] == before.log
    expect LandingPlace.all.all(
      place => place.league <= after.leagues() or summer.choices[Int(place)] == :open
    )
    before = after
  }

  expect json.try_decode<Summer>(json.encode(summer)) == summer
  summer.return_to_ropes()
  expect summer == keeper.plainly_kept(seed, :lodge)
}

fn worst_sag(summer: Summer) -> Int {
  flight = summer.journey()?.end() else summer.departure()
  flight.sag(flight.lowest_corner())
}

test "steadying changes two ropes and lifts the lowest corner, until there's nothing to gain" (
  seed: u32,
  is_halted: Bool,
  moves: List<(Goose, Rope)>,
  resting: [Goose; 2],
) {
  var summer = keeper.plainly_kept(seed, :lodge)
  if is_halted {
    summer.leave()
    summer.halt(:foothills)
  }

  for goose in resting { summer.stand_down(goose) }
  for (goose, rope) in moves { summer.give_rope(goose, rope) }
  loop {
    before = copy summer
    summer.steady()
    if before.steadying_swap() is none {
      expect summer == before
      return
    }

    (was, now) = (before.ropes(), summer.ropes())
    expect List.filled_by(12, rope => was.holders[rope] != now.holders[rope]).count(it => it) == 2
    expect Goose.all.all(goose => was.has(goose) == now.has(goose))
    expect worst_sag(summer) < worst_sag(before)
  }
}

test "steadying does nothing in the air, and at a halt leaves departure day's ropes alone" {
  var summer = keeper.plainly_kept(4, :lodge)
  summer.leave()
  aloft = copy summer
  summer.steady()
  expect summer == aloft and worst_sag(aloft) > 6
  summer.halt(:foothills)
  summer.steady()
  expect summer.ropes().rope_of(:gertrude) == 11 and summer.rigging == aloft.rigging
}

test "steadying costs no rope to a gosling that won't fledge, even if a goose takes its place" {
  for (seed, mover, to, wrens) in [(1, Goose.pip, 8, 2), (2, Goose.moss, 11, 8)] {
    var summer = keeper.plainly_kept(u32(seed), :lodge)
    summer.return_to_june()
    summer.paint(weeks_of(:edith, 0, 0), :rest)
    summer.steady()
    expect summer.departure().rigging.rope_of(mover) == to
    expect not summer.departure().rigging.has(:wren)
    summer.paint(weeks_of(:edith, 0, 0), :nursery)
    expect summer.departure().rigging.rope_of(:wren) == wrens
  }
}

test "a saved halt that the flight never reached isn't steadied" {
  var summer = keeper.plainly_kept(4, :lodge)
  summer.leave()
  summer.choices[1] = :halted(Rigging())
  expect summer.steadying_swap() is none
}
