// A whole flight, with what happened on the way and how the Queen judges it.
must not panic

import ./flight { Flight }
import ./goose { Goose, flock_size }
import ./palace { Corner, Piece }
import ./rigging { Rope }
import ./route { Region }

pub type Event =
  | enters(Region)
  | squall(Corner)
  | slides(Piece, Corner)
  | drops_out(Goose)
  | follows(Goose, mate: Goose)

pub data Entry { league: Int, event: Event }

// `states` has the flight at the start and after each league.
pub type Journey { pub readonly states: List<Flight>, pub readonly log: List<Entry> }
  claim @states.size > 0
  // It goes on a league at a time for just as long as the palace is aloft.
  claim every i in 1..@states.size { is_next(@states[i - 1], @states[i]) }
  claim @states[@states.size - 1].status() != :aloft

spec fn is_next(before: Flight, after: Flight) -> Bool {
  opaque

  claim if result {
    before.status() == :aloft and after.league == before.league + 1 and lasts(before, after)
  }

  claim if result {
    palace.slid_toward(before.lowest_corner(), before.palace, after.palace)
  }

  next_state(before) is some(next) and next == after
}

// The flight a league later, unless it's over.
fn next_state(flight: Flight) -> Flight? {
  claim (result is not none) == (flight.status() == :aloft)
  claim if result is some(next) { next.league == flight.league + 1 and lasts(flight, next) }
  claim if result is some(next) {
    palace.slid_toward(flight.lowest_corner(), flight.palace, next.palace)
  }

  if flight.status() != :aloft { return none }
  var next = copy flight
  next.advance()
  next
}

pub fn Journey.new(take flight: Flight) -> Journey {
  claim result.states[0] == old flight
  claim terminates

  var states: List<Flight> = [flight], log = List<Entry>()
  loop {
    invariant states.size > 0 and states[0] == old flight and states[states.size - 1] == flight
    invariant every i in 1..states.size { is_next(states[i - 1], states[i]) }
    decreases route.length - flight.league

    after = next_state(flight) else break
    log.extend(events_between(flight, after).map(event => Entry { league: after.league, event }))
    states.push(after)
    flight = after
  }

  Journey { states, log }
}

fn events_between(before: Flight, after: Flight) -> List<Event> {
  require before.palace.furniture.size == after.palace.furniture.size

  var events = List<Event>()
  for i, item in after.palace.furniture {
    if item.has_slid and not before.palace.furniture[i].has_slid {
      events.push(:slides(item.piece, before.lowest_corner()))
    }
  }

  leavers = before.rigging.crew().filter(goose => not after.rigging.has(goose))
  for goose in leavers {
    if not flight.wants_out(after.bird(goose)) { continue }
    events.push(:drops_out(goose))
    if goose.mate() is some(mate) and not flight.wants_out(after.bird(mate)) {
      events.push(:follows(mate, goose))
    }
  }

  if after.status() == :aloft { events.extend(sights(after)) }
  events
}

fn sights(flight: Flight) -> List<Event> {
  var events = List<Event>()
  for region in Region.all {
    if region.start == flight.league { events.push(:enters(region)) }
  }

  for squall in flight.squalls {
    if squall.start == flight.league { events.push(:squall(squall.corner)) }
  }

  events
}

pub fn Journey.leagues(self) -> Int { @states.size - 1 }
pub fn Journey.start(self) -> read Flight { @states[0] }
pub fn Journey.end(self) -> read Flight { @states[@leagues()] }

// The flight after this many leagues, or at its end if it didn't get that far.
pub fn Journey.at(self, league: Int) -> read Flight {
  claim if 0 <= league < @states.size { result == @states[league] }

  @states[league.clamp(0, @leagues())]
}

// What holds from any state of a flight to any later one.
pub spec fn lasts(early: Flight, late: Flight) -> Bool {
  opaque

  keeps_birds = every goose: Goose {
    late.bird(goose).strength() == early.bird(goose).strength()
      and late.bird(goose).tiredness >= early.bird(goose).tiredness
  }

  takes_up_no_rope = every rope: Rope {
    late.rigging.holders[rope] is none or late.rigging.holders[rope] == early.rigging.holders[rope]
  }

  moves_only_by_sliding = late.palace.furniture.size == early.palace.furniture.size
    and every i, item in late.palace.furniture {
      item.has_slid or item == early.palace.furniture[i]
    }

  late.palace.weight() == early.palace.weight()
    and late.squalls == early.squalls
    and keeps_birds
    and takes_up_no_rope
    and moves_only_by_sliding
}

pub proof fn lasts_throughout(journey: Journey, from: Int, to: Int) {
  require 0 <= from <= to < journey.states.size
  claim lasts(journey.states[from], journey.states[to])
  claim journey.states[to].league - journey.states[from].league == to - from

  if from < to { lasts_throughout(journey, from, to - 1) }
}

// In a journey that sets out with nothing slid, a piece has slid just if it has left its first
// tile.
pub proof fn slid_means_moved(journey: Journey, league: Int, i: Int) {
  require 0 <= league < journey.states.size and 0 <= i < journey.states[0].palace.furniture.size
  require not journey.states[0].palace.furniture[i].has_slid

  spec home = journey.states[0].palace.furniture[i].tile
  claim journey.states[league].palace.furniture.get(i)?.has_slid == any earlier in 0..=league {
    journey.states[earlier].palace.furniture.get(i)?.tile != home
  }

  if league > 0 { slid_means_moved(journey, league - 1, i) }
}

// The league at which a goose let go of its rope, and why.
pub fn Journey.parting(self, goose: Goose) -> Entry? {
  @log.first_where(entry => entry.event is :drops_out(who) | :follows(who, _) and who == goose)
}

pub table Crown | title: Str {
  arrival       | "The palace arrived"
  poise         | "Nothing slid"
  fellowship    | "All eleven geese flew the whole way"
}

// There are no crowns for a palace that doesn't arrive.
pub fn Journey.has_won(self, crown: Crown) -> Bool {
  spec last = @states[@states.size - 1]
  claim result
    == (last.league == 100 and match crown {
      :arrival => true
      :poise => every item in last.palace.furniture { not item.has_slid }
      :fellowship => every goose: Goose { last.rigging.has(goose) }
    })

  end = @end()
  proof rigging.a_full_crew_is_everyone(end.rigging)
  end.status() == :arrived and match crown {
    :arrival => true
    :poise => end.palace.furniture.all(item => not item.has_slid)
    :fellowship => end.rigging.crew().size == flock_size
  }
}

pub fn Journey.crowns(self) -> Int {
  claim result == [Crown.arrival, :poise, :fellowship].count(crown => @has_won(crown))

  Crown.all.count(crown => @has_won(crown))
}
