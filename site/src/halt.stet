// The choice at a landing place.
import icons { Icon }
import ./game
import ./playback
import ./rules/flight { Flight }
import ./rules/route { LandingPlace }
import ./words

// It takes the focus when the flight reaches it, unless that's by the slider, which pauses it.
pub view Offer(flight: Flight, place: LandingPlace) {
  <section
    class="offer"
    aria-label="A landing place"
    tabindex="-1"
    autofocus={not playback.is_paused}
  >
    <header>
      <h2>"A landing place"</h2>
      <b>"{flight.halts_left().with_noun("halt", "halts")} left"</b>
    </header>
    <p>{words.about_halting()}</p>
    <SquallAhead flight={flight}/>
    <div class="answers">
      <button on.click={fly_on(place)}>"Fly on"</button>
    </div>
  </section>
}

fn fly_on(place: LandingPlace) {
  playback.resume()
  game.fly_on(place)
}

view SquallAhead(flight: Flight) {
  <p class="squall"><Icon name={icons.wind}/>{words.about_squall(flight.squall_ahead())}</p>
}
