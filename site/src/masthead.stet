// The top of the page, which says what week it is and moves the summer on.
import icons
import widgets/dialog
import widgets/toasts
import ./game
import ./help { Help }
import ./new_summer { NewSummer }
import ./playback
import ./ropes
import ./rules/route { LandingPlace }
import ./rules/season { WeeksPassed, Whim, weeks }
import ./sound
import ./symbols { Tool, WeatherIcon }
import ./words

type Sheet = help | new_summer

var open_sheet: Sheet? = none

pub view Masthead() {
  <header class="masthead">
    <h1>"Geese for the Palace"</h1>
    <p class="date"><Date/></p>
    <div class="tools">
      <Tool label="How to play" icon={icons.book_open} on.click={@open_sheet = :help}/>
      <Tool label="New summer" icon={icons.castle} on.click={@open_sheet = :new_summer}/>
      <Tool
        label={if sound.is_muted { "Turn sound on" } else { "Turn sound off" }}
        icon={if sound.is_muted { icons.volume_x } else { icons.volume_2 }}
        on.click={sound.toggle()}
      />
    </div>
    <div class="turn"><TurnButtons/></div>
  </header>
  if @open_sheet == :help { <Help on.close={@open_sheet = none}/> }
  if @open_sheet == :new_summer { <NewSummer on.close={@open_sheet = none}/> }
}

view Date() {
  if game.summer.has_left {
    <b>"League {playback.league} of {route.length}"</b>
    <span class="muted">
      "{if playback.shows_halt { "Beside" } else if playback.is_finished { "In" } else { "Over" }} {route.region_at(playback.league).title}"
    </span>
  } else if game.is_training_over {
    <b role="status">"Departure day"</b>
    <span class="muted">"{route.length} leagues to go"</span>
  } else {
    <b role="status">"Week {game.summer.passed + 1} of {weeks}"</b>
    <span class="muted">
      <WeatherIcon weather={game.weather}/>{words.about_weather(game.weather)}
    </span>
  }
}

view TurnButtons() {
  if not game.is_training_over {
    <button on.click={play_until(weeks)}>"Skip to departure"</button>
    <button class="primary" on.click={play_until(game.summer.passed + 1)}>"Play this week"</button>
  } else if not game.summer.has_left {
    <button class="primary" on.click={depart()}>"Fly south"</button>
  } else if playback.shows_halt and playback.stop is some(place) {
    <button class="primary" on.click={take_off(place)}>"Take off"</button>
  } else if playback.is_finished {
    <button class="primary" on.click={@open_sheet = :new_summer}>"Play another summer"</button>
  }
}

fn play_until(passed: WeeksPassed) {
  for whim in Whim.all {
    if game.summer.passed < whim.week <= passed {
      toasts.show(words.about_whim(whim), duration: 8s)
    }
  }

  game.play_until(passed)
}

action depart() {
  skip if running

  if not await confirm_leaving("Fly anyway") { return }
  playback.rewind()
  game.leave()
}

action take_off(place: LandingPlace) {
  skip if running

  if not await confirm_leaving("Take off anyway") { return }
  playback.resume()
  game.take_off(place)
}

// If something is wrong with the ropes, the keeper is asked whether to go `anyway`. That only
// counts for the summer that was inspected, which another tab may have changed.
fn confirm_leaving(anyway: Str) -> Bool {
  ropes.clear_hand_and_status()
  inspected = copy game.summer
  if game.flight_on_ground is some(flight) and game.faults.first() is some(fault) {
    detail = words.about_fault(fault, flight.ground())
    if not await dialog.confirm("{anyway}?", detail: detail, accept: anyway, decline: "Not yet") {
      return false
    }
  }

  game.reload_and_compare(inspected)
}
