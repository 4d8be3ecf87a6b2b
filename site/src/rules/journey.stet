// A whole flight, with what happened on the way and how the Queen judges it.
must not panic

import ./choice { Choice, Choices, nonstop }
import ./flight { Flight }
import ./goose { Goose, flock_size }
import ./palace { Corner, Piece }
import ./rigging { Rigging, Rope }
import ./route { LandingPlace, Region }

pub type Event =
  | enters(Region)
  | squall(Corner)
  | slides(Piece, Corner)
  | drops_out(Goose)
  | follows(Goose, mate: Goose)
  | halts
  | lifts_off(pounds: Int, geese: Int)
  | stays_down(geese: Int)

pub data Entry { league: Int, event: Event }

// `states` has the flight at the start and after each league, before any halt there.
pub type Journey {
  pub readonly states: List<Flight>,
  pub readonly choices: Choices,
  pub readonly log: List<Entry>,
}
  claim @states.size > 0
  // It goes on a league at a time for just as long as the palace is aloft, and isn't waiting for
  // the keeper.
  claim every i in 1..@states.size { is_next(@states[i - 1], @choices, @states[i]) }
  claim not goes_on(@states[@states.size - 1], @choices)

spec fn goes_on(flight: Flight, choices: Choices) -> Bool {
  onward(flight, choices).status() == :aloft
    and choice_for(flight, choices) is :flew_on | :took_off(_)
}

spec fn is_next(before: Flight, choices: Choices, after: Flight) -> Bool {
  opaque

  claim if result { goes_on(before, choices) }
  claim if result {
    after.league == before.league + 1 and lasts(onward(before, choices), after)
  }

  claim if result {
    from = onward(before, choices)
    palace.slid_toward(from.lowest_corner(), from.palace, after.palace)
  }

  next_state(before, choices) is some(next) and next == after
}

// Where there's nothing to choose, the palace flies on.
fn choice_for(flight: Flight, choices: Choices) -> Choice {
  claim flight.can_halt() or result == :flew_on
  claim every place: LandingPlace {
    if flight.can_halt() and flight.league == place.league { result == choices[Int(place)] }
  }

  place = route.landing_place_at(flight.league) else return :flew_on
  if flight.can_halt() { choices[Int(place)] } else { :flew_on }
}

// The flight as it's ready for the next league, which is just as it came unless it halts.
fn onward(flight: Flight, choices: Choices) -> Flight {
  claim match choice_for(flight, choices) {
    :open | :flew_on => result == flight
    :halted(ropes) | :took_off(ropes) => flight.can_halt() and result == flight.after_halt(ropes)
  }

  ropes = choice_for(flight, choices).ropes() else return flight
  flight.after_halt(ropes)
}

// The flight a league later, unless it's over or is waiting for the keeper.
fn next_state(flight: Flight, choices: Choices) -> Flight? {
  spec from = onward(flight, choices)
  claim (result is not none) == goes_on(flight, choices)
  claim if result is some(next) { next.league == flight.league + 1 and lasts(from, next) }
  claim if result is some(next) {
    palace.slid_toward(from.lowest_corner(), from.palace, next.palace)
  }

  var next = onward(flight, choices)
  if next.status() != :aloft or not choice_for(flight, choices).is_settled() { return none }
  next.advance()
  next
}

pub fn Journey.new(take flight: Flight, choices: Choices = nonstop) -> Journey {
  claim result.states[0] == old flight and result.choices == choices
  claim terminates

  var states: List<Flight> = [flight]
  loop {
    invariant states.size > 0 and states[0] == old flight and states[states.size - 1] == flight

    // This is the Journey's own claim, for the states so far.
    invariant every i in 1..states.size { is_next(states[i - 1], choices, states[i]) }
    decreases route.length - flight.league

    after = next_state(flight, choices) else break
    states.push(after)
    flight = after
  }

  Journey { log: log_of(states, choices), states, choices }
}

fn log_of(states: [Flight], choices: Choices) -> List<Entry> {
  var log = List<Entry>(), since_halt = List<Event>()
  for i, state in states {
    (before, chosen) = (onward(state, choices), choice_for(state, choices))
    if chosen.ropes() is not none {
      log.push(Entry { league: state.league, event: :halts })
      since_halt.clear()
    }

    if chosen is :took_off(_) {
      log.push(Entry { league: state.league, event: take_off_event(before) })
    }

    after = states.get(i + 1) else break
    events = events_between(before, after, since_halt)
    log.extend(events.map(event => Entry { league: after.league, event }))
    since_halt.extend(events)
  }

  log
}

// What the log says when the geese take the strain.
pub fn take_off_event(flight: Flight) -> Event {
  geese = flight.rigging.crew().size
  if flight.status() == :aloft {
    :lifts_off(flight.palace.weight(), geese)
  } else {
    :stays_down(geese)
  }
}

// A piece's move is left out if one of the `earlier` events has it sliding.
fn events_between(before: Flight, after: Flight, earlier: [Event]) -> List<Event> {
  var events = List<Event>()
  for piece in after.palace.moved_since(before.palace) {
    is_told = earlier.any(event => event is :slides(told, _) and told == piece)
    if not is_told { events.push(:slides(piece, before.lowest_corner())) }
  }

  leavers = before.rigging.crew().filter(goose => not after.rigging.has(goose))
  for goose in leavers {
    if not flight.wants_out(after.bird(goose)) { continue }
    events.push(:drops_out(goose))
    if goose.mate() is some(mate) and not flight.wants_out(after.bird(mate)) {
      events.push(:follows(mate, goose))
    }
  }

  if after.status() == :aloft { events.extend(sights(after)) }
  events
}

fn sights(flight: Flight) -> List<Event> {
  var events = List<Event>()
  for region in Region.all {
    if region.start == flight.league { events.push(:enters(region)) }
  }

  for squall in flight.squalls {
    if squall.start == flight.league { events.push(:squall(squall.corner)) }
  }

  events
}

pub fn Journey.leagues(self) -> Int { @states.size - 1 }
pub fn Journey.start(self) -> read Flight { @states[0] }

// The flight as it stands now, after any halt at its last league.
pub fn Journey.end(self) -> Flight { @leaving(@leagues()) }

// The flight after this many leagues, or at its end if it didn't get that far.
pub fn Journey.at(self, league: Int) -> read Flight {
  claim if 0 <= league < @states.size { result == @states[league] }

  @states[league.clamp(0, @leagues())]
}

// The flight after this many leagues and any halt there.
pub fn Journey.leaving(self, league: Int) -> Flight { onward(@at(league), @choices) }

pub fn Journey.choice_at(self, league: Int) -> Choice { choice_for(@at(league), @choices) }

// The landing place at which it's waiting for the keeper, in the air or on the ground.
pub fn Journey.waiting_at(self) -> LandingPlace? {
  claim (result is none) == (@choice_at(@leagues()) is :flew_on | :took_off(_))
  claim if result is some(place) {
    @at(@leagues()).can_halt() and place.league == @end().league
  } else {
    @end().status() != :aloft
  }

  if @choice_at(@leagues()).is_settled() { return none }
  route.landing_place_at(@at(@leagues()).league)
}

// What holds from any state of a flight to any later one, unless there's a halt between them.
pub spec fn lasts(early: Flight, late: Flight) -> Bool {
  opaque

  keeps_birds = every goose: Goose {
    late.bird(goose).strength() == early.bird(goose).strength()
      and late.bird(goose).tiredness >= early.bird(goose).tiredness
  }

  takes_up_no_rope = every rope: Rope {
    late.rigging.holders[rope] is none or late.rigging.holders[rope] == early.rigging.holders[rope]
  }

  moves_only_by_sliding = late.palace.furniture.size == early.palace.furniture.size
    and every i, item in late.palace.furniture {
      item.has_slid or item == early.palace.furniture[i]
    }

  late.palace.weight() == early.palace.weight()
    and late.palace.halts == early.palace.halts
    and late.squalls == early.squalls
    and keeps_birds
    and takes_up_no_rope
    and moves_only_by_sliding
}

pub proof fn lasts_throughout(journey: Journey, from: Int, to: Int) {
  require 0 <= from <= to < journey.states.size
  require every league in from..to { journey.choice_at(league) == :flew_on }
  claim lasts(journey.states[from], journey.states[to])
  claim journey.states[to].league - journey.states[from].league == to - from

  if from < to { lasts_throughout(journey, from, to - 1) }
}

// Halts or none, no bird's strength changes, and the weight grows by just 40 lb for each halt.
pub proof fn only_souvenirs_are_added(journey: Journey, league: Int) {
  require 0 <= league < journey.states.size

  spec start = journey.states[0]
  spec now = journey.states[league]
  spec halts = range_list(0, league).count(at => journey.choice_at(at) is :took_off(_))
  claim now.palace.halts == start.palace.halts + halts
  claim now.palace.weight() == start.palace.weight() + 40 * halts
  claim every goose: Goose { now.bird(goose).strength() == start.bird(goose).strength() }

  if league > 0 { only_souvenirs_are_added(journey, league - 1) }
}

// Whatever is chosen next, every league that has been flown stays as it was.
pub proof fn flown_leagues_stand(before: Journey, after: Journey, league: Int) {
  require after.states[0] == before.states[0]
    and choice.keeps_settled(before.choices, after.choices)
  require 0 <= league < before.states.size
  claim league < after.states.size and after.states[league] == before.states[league]

  if league > 0 {
    flown_leagues_stand(before, after, league - 1)
    prove is_next(before.states[league - 1], before.choices, before.states[league])
    prove choice_for(after.states[league - 1], after.choices)
      == choice_for(before.states[league - 1], before.choices)
    prove is_next(after.states[league - 1], after.choices, after.states[league])
  }
}

// Giving out other ropes at a halt changes nothing else about the flight that's waiting there.
pub proof fn only_the_ropes_change(
  before: Journey,
  after: Journey,
  place: LandingPlace,
  ropes: Rigging,
) {
  require after.states[0] == before.states[0]
    and choice.keeps_settled(before.choices, after.choices)
  require before.waiting_at() == place and before.choices[Int(place)] is :halted(_)
  require after.choices[Int(place)] == :halted(ropes)
  claim after.waiting_at() == place and after.end() == Flight { ..before.end(), rigging: ropes }

  spec last = before.leagues()
  flown_leagues_stand(before, after, last)
  prove choice_for(after.states[last], after.choices) == :halted(ropes)
  prove after.leagues() == last
}

// Flying on changes nothing, so a flight with no halt is just one league after another.
pub proof fn flying_on_changes_nothing(journey: Journey, league: Int) {
  require journey.choices == nonstop
  claim journey.leaving(league) == journey.at(league) and journey.waiting_at() is none
}

// A goose only ever holds a rope if the keeper gave it one, on departure day or at a halt.
pub proof fn ropes_are_given(journey: Journey, league: Int, goose: Goose) {
  require 0 <= league < journey.states.size and not journey.states[0].rigging.has(goose)
  require every chosen in journey.choices {
    if chosen.ropes() is some(ropes) { not ropes.has(goose) }
  }

  claim not journey.states[league].rigging.has(goose)
  claim not journey.leaving(league).rigging.has(goose)

  if league > 0 { ropes_are_given(journey, league - 1, goose) }
}

// In a journey that sets out with nothing slid, a piece has slid just if it has left its first
// tile.
pub proof fn slid_means_moved(journey: Journey, league: Int, i: Int) {
  require 0 <= league < journey.states.size and 0 <= i < journey.states[0].palace.furniture.size
  require not journey.states[0].palace.furniture[i].has_slid
  require journey.states[0].palace.furniture[i].home == journey.states[0].palace.furniture[i].tile

  spec home = journey.states[0].palace.furniture[i].tile
  claim journey.states[league].palace.furniture.get(i)?.home == home
  claim journey.states[league].palace.furniture.get(i)?.has_slid == any earlier in 0..=league {
    journey.states[earlier].palace.furniture.get(i)?.tile != home
  }

  if league > 0 { slid_means_moved(journey, league - 1, i) }
}

// The first league after `since` at which a goose let go of its rope, and why.
pub fn Journey.parting(self, goose: Goose, since: Int = 0) -> Entry? {
  @log.first_where(
    entry => entry.league > since
      and entry.event is :drops_out(who) | :follows(who, _)
      and who == goose
  )
}

pub table Crown | title: Str {
  arrival       | "The palace arrived"
  poise         | "Nothing slid"
  fellowship    | "All eleven geese flew nonstop"
}

// There are no crowns for a palace that doesn't arrive.
pub fn Journey.has_won(self, crown: Crown) -> Bool {
  spec last = @states[@states.size - 1]
  claim result
    == (last.league == 100 and match crown {
      :arrival => true
      :poise => every item in last.palace.furniture { not item.has_slid }
      :fellowship => last.palace.halts == 0 and every goose: Goose { last.rigging.has(goose) }
    })

  end = @end()
  proof rigging.a_full_crew_is_everyone(end.rigging)
  end.status() == :arrived and match crown {
    :arrival => true
    :poise => end.palace.furniture.all(item => not item.has_slid)
    :fellowship => end.palace.halts == 0 and end.rigging.crew().size == flock_size
  }
}

pub fn Journey.crowns(self) -> Int {
  claim result == [Crown.arrival, :poise, :fellowship].count(crown => @has_won(crown))

  Crown.all.count(crown => @has_won(crown))
}
