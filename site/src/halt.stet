// The choice at a landing place, and the keeper's desk at a halt.
import icons { Icon }
import ./desk { UndoButtons }
import ./game
import ./outlook { RopeOutlook }
import ./playback
import ./ropes { Roster }
import ./rules/flight { Flight }
import ./rules/route { LandingPlace }
import ./words

// It takes the focus when the flight reaches it, unless that's by the slider, which pauses it.
pub view Offer(flight: Flight, place: LandingPlace) {
  <section
    class="offer"
    aria-label="A landing place"
    tabindex="-1"
    autofocus={not playback.is_paused}
  >
    <header>
      <h2>"A landing place"</h2>
      <b>"{flight.halts_left().with_noun("halt", "halts")} left"</b>
    </header>
    <p>{words.about_halting()}</p>
    <SquallAhead flight={flight}/>
    <div class="answers">
      <button on.click={halt_here(place)}>"Halt here"</button>
      <button on.click={fly_on(place)}>"Fly on"</button>
    </div>
  </section>
}

fn fly_on(place: LandingPlace) {
  playback.resume()
  game.fly_on(place)
}

fn halt_here(place: LandingPlace) {
  playback.resume()
  game.halt(place)
}

pub view HaltDesk(flight: Flight) {
  <section class="desk sheet">
    <header>
      <h2 tabindex="-1" autofocus={not playback.is_paused}>"Halted at league {flight.league}"</h2>
      <UndoButtons/>
    </header>
    <SquallAhead flight={flight}/>
    <Roster flight={flight}/>
    <RopeOutlook flight={flight}/>
  </section>
}

view SquallAhead(flight: Flight) {
  <p class="squall"><Icon name={icons.wind}/>{words.about_squall(flight.squall_ahead())}</p>
}
