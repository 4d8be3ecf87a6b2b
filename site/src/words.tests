import ./rules/fixtures { drawn }
import ./rules/keeper
import ./rules/summer { Summer }

type Outcome = no_warning | came_true | excused | untrue

// A goose may outlast a warning only if the words assume its load, and that load became lighter.
fn outcome_of_warning(summer: Summer) -> Outcome {
  fault = inspection.faults(summer.departure(), summer.fliers())
    .first_where(it => it is :overloaded(_, _))
  some(:overloaded(goose, league)) = fault else return :no_warning
  journey = Journey(summer.departure())
  if journey.leagues() < league or not journey.at(league).rigging.has(goose) { return :came_true }
  pounds = journey.start().load_of(goose)
  was_lightened = journey.states[..league].any(state => state.load_of(goose) < pounds)
  is_hedged = about_fault(:overloaded(goose, league), :lawn).contains("at this load")
  if was_lightened and is_hedged { :excused } else { :untrue }
}

test "no flight proves a warning about a load untrue" (
  seed: u32,
  residence: Residence,
  moves: List<(Goose, Rope)>,
) {
  var summer = keeper.plainly_kept(seed, residence)
  for (goose, rope) in moves { summer.give_rope(goose, rope) }
  expect outcome_of_warning(summer) != :untrue
}

// Few flights lighten a load enough, so generated ones may well miss them.
test "a goose that outlasts its warning was relieved of the load that the warning assumed" {
  (seed, residence) = each((303, Residence.lodge), (589, Residence.pavilion))
  expect outcome_of_warning(keeper.plainly_kept(u32(seed), residence)) == :excused
}

test "a goose that moves to a lower-numbered rope is told by the rope that it goes to" {
  expect about_swap(drawn("AB........H."), Swap { first: 2, second: 10 })
    == "Horace moves to rope 3."
}

test "a flock that's too weak with every goose on a rope is told only that" {
  var summer = Summer(1, :folly)
  for _ in 0..12 { summer.pass_week() }
  summer.fill_ropes()
  expect inspection.faults(summer.departure(), summer.fliers())
      .map(fault => about_fault(fault, :lawn))
    == ["These geese can't even lift the palace off the lawn."]
}
