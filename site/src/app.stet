// A game in which the royal goose keeper trains a flock to carry a palace south.
import widgets/dialog
import widgets/toasts
import widgets/tooltips
import ./desk { Desk }
import ./game
import ./halt { HaltDesk }
import ./keys
import ./logbook { Logbook }
import ./masthead { Masthead }
import ./playback
import ./profile { Profile }
import ./report { Report }
import ./ropes { RopeButtons }
import ./rules/flight { Flight }
import ./rules/journey { Journey }
import ./rules/plan { Plan }
import ./rules/season { weeks }
import ./stage { Stage }
import ./words

// Whatever sends the palace off has first made sure that the saved summer is the one that it saw.
claim before game.leave() { game.reload_and_compare(_) returned true }
claim before game.take_off(_) { game.reload_and_compare(_) returned true }

// The first move ends this notice, so it's a toast: anything that took up room would shift the
// calendar under the pointer as it went.
task report_lost_save {
  run while game.is_save_lost

  _ = await toasts.show_with_button(words.lost_save, "OK", kind: :warning, duration: 0s)
}

view Page() {
  <div class="page" on.keydown={keys.press(event)}>
    <Masthead/>
    if game.journey is some(journey) { <Flying journey={journey}/> } else { <Preparing/> }
    <dialog.ConfirmDialog/>
    <toasts.ToastList/>
    <tooltips.Tooltips/>
  </div>
}

view Preparing() {
  <main class="doing-{game.job.name}">
    <Stage>
      match game.job {
        :outings => <Letter/>
        :ropes => if game.flight_on_ground is some(flight) { <RopeButtons flight={flight}/> }
      }
    </Stage>
    <Desk/>
    <Profile goose={game.chosen}/>
  </main>
}

view Flying(journey: Journey) {
  live halted: Flight? = if playback.shows_halt { game.flight_on_ground } else { none }

  <main class="flying" class.doing-ropes={playback.shows_halt}>
    <Stage>
      if @halted is some(flight) { <RopeButtons flight={flight}/> }
    </Stage>
    <Logbook journey={journey}/>
    if @halted is some(flight) { <HaltDesk flight={flight}/> } else { <Report journey={journey}/> }
  </main>
}

// The Queen's orders, which lie on the picture until the keeper has begun.
view Letter() {
  if game.summer.passed == 0 and game.summer.plan == Plan {} {
    <blockquote class="letter">
      <p>
        "Keeper, We fly south in {weeks} weeks, and We are taking the palace. See that the geese are "
        "strong, that they are rested, and that the tea stays on the trolley."
      </p>
      <footer>"The Queen"</footer>
    </blockquote>
  }
}
