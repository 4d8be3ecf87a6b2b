// A whole flight, with what happened on the way and how the Queen judges it.
must not panic

import ./flight { Flight }
import ./goose { Goose, flock_size }
import ./palace { Corner, Piece }
import ./route { Region }

pub type Event =
  | enters(Region)
  | squall(Corner)
  | slides(Piece, Corner)
  | drops_out(Goose)
  | follows(Goose, mate: Goose)

pub data Entry { league: Int, event: Event }

// `states` has the flight at the start and after each league.
pub type Journey { pub readonly states: List<Flight>, pub readonly log: List<Entry> }
  claim @states.size > 0

pub fn Journey.new(take flight: Flight) -> Journey {
  claim terminates

  var states: List<Flight> = [flight], log = List<Entry>()
  while flight.status() == :aloft {
    before = copy flight
    flight.advance()
    log.extend(events_between(before, flight).map(event => Entry { league: flight.league, event }))
    states.push(flight)
  }

  Journey { states, log }
}

fn events_between(before: Flight, after: Flight) -> List<Event> {
  require before.palace.furniture.size == after.palace.furniture.size

  var events = List<Event>()
  for i, item in after.palace.furniture {
    if item.has_slid and not before.palace.furniture[i].has_slid {
      events.push(:slides(item.piece, before.lowest_corner()))
    }
  }

  leavers = before.rigging.crew().filter(goose => not after.rigging.has(goose))
  for goose in leavers {
    if not flight.wants_out(after.bird(goose)) { continue }
    events.push(:drops_out(goose))
    if goose.mate() is some(mate) and not flight.wants_out(after.bird(mate)) {
      events.push(:follows(mate, goose))
    }
  }

  if after.status() == :aloft { events.extend(sights(after)) }
  events
}

fn sights(flight: Flight) -> List<Event> {
  var events = List<Event>()
  for region in Region.all {
    if region.start == flight.league { events.push(:enters(region)) }
  }

  for squall in flight.squalls {
    if squall.start == flight.league { events.push(:squall(squall.corner)) }
  }

  events
}

pub fn Journey.leagues(self) -> Int { @states.size - 1 }
pub fn Journey.start(self) -> read Flight { @states[0] }
pub fn Journey.end(self) -> read Flight { @states[@leagues()] }

// The flight after this many leagues, or at its end if it didn't get that far.
pub fn Journey.at(self, league: Int) -> read Flight { @states[league.clamp(0, @leagues())] }

// The league at which a goose let go of its rope, and why.
pub fn Journey.parting(self, goose: Goose) -> Entry? {
  @log.first_where(entry => entry.event is :drops_out(who) | :follows(who, _) and who == goose)
}

pub table Crown | title: Str {
  arrival       | "The palace arrived"
  poise         | "Nothing slid"
  fellowship    | "All eleven geese flew the whole way"
}

// There are no crowns for a palace that doesn't arrive.
pub fn Journey.has_won(self, crown: Crown) -> Bool {
  end = @end()
  end.status() == :arrived and match crown {
    :arrival => true
    :poise => end.palace.furniture.all(item => not item.has_slid)
    :fellowship => end.rigging.crew().size == flock_size
  }
}

pub fn Journey.crowns(self) -> Int { Crown.all.count(crown => @has_won(crown)) }
