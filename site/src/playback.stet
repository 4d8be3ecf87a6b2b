// Plays the flight, which is worked out as far as the keeper's next choice.
import ./art/legs { Leg, lift_off }
import ./game
import ./rules/journey { Entry }
import ./rules/route { LandingPlace }
import ./sound

const leagues_a_second = 2.4
const hurry = 3.0

// A flight opens at its end unless this tab has wound it back, so a saved one shows its verdict or
// the choice that it's waiting for.
var played = F64.max_value()
pub var is_paused = false
pub var is_hurried = false

live end = game.journey.map(flown => legs.end_of(flown)) else 0.0

pub live position = min(@played, @end)
pub live leg = game.journey.map(flown => legs.leg_at(flown, @position)) else Leg {}
pub live league = (@position - @leg.delay).to_int_clamped(@leg.from, @leg.to)
pub live is_at_end = @played >= @end

// The landing place at which the playback is waiting for the keeper.
pub live stop: LandingPlace? = if @is_at_end { game.journey?.waiting_at() } else { none }
pub live is_finished = @is_at_end and @stop is none

// A summer that has halted is still shown in the air while it lands, or if it's wound back.
pub live shows_halt = @stop is some(place) and game.summer.halted_at() == place

task play {
  run while game.summer.has_left and not @is_at_end and not @is_paused

  var last_frame = await Window.next_frame()
  loop {
    now = await Window.next_frame()

    // A hidden tab gets no frames, so a long gap counts as a short one.
    seconds = min(now - last_frame, 250.0) / 1000.0
    last_frame = now
    from = copy @league
    @played += seconds * leagues_a_second * (if @is_hurried { hurry } else { 1.0 })
    sound_since(from)
  }
}

fn sound_since(from: Int) {
  flown = game.journey else return
  for entry in flown.log {
    if from < entry.league <= @league { sound.mark(entry.event) }
  }

  if @is_finished and flown.has_won(:arrival) { sound.fanfare() }
}

// A halt's league comes twice, and its take-off belongs to the second time.
pub fn has_reached(entry: Entry) -> Bool {
  entry.league <= if entry.event is :lifts_off(_, _) | :stays_down(_) { @leg.from } else { @league }
}

pub fn rewind() {
  @played = -lift_off
  @is_paused = false
}

// Call this just before a choice makes the flight longer, so that the new part is played. The
// button that made it is about to go, so the focus goes to the playback's own.
pub fn resume() {
  @played = @position
  @is_paused = false
  Window.focus("play")
}

pub fn toggle_pause() { @is_paused = not @is_paused }
pub fn toggle_hurry() { @is_hurried = not @is_hurried }

pub fn skip_to_end() {
  @played = F64.max_value()
  @is_paused = false
}

// Stops at a league, or at the end if the palace never passed it.
pub fn seek(league: Int) {
  flown = game.journey else return
  @is_paused = true
  @played = if league >= flown.leagues() {
    F64.max_value()
  } else {
    legs.position_of(flown, league)
  }
}
