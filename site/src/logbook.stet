// The controls for watching the flight, and its log.
import icons { Icon }
import ./playback
import ./rules/journey { Journey }
import ./rules/route
import ./words

pub view Logbook(journey: Journey) {
  live entries = journey.log.filter(entry => entry.league <= playback.league)

  <section class="logbook sheet" aria-label="The log">
    <Controls/>
    <ol role="log" tabindex="0" follow={@entries.size}>
      <li><b>"0"</b>" " {words.about_start(journey)}</li>
      for i, entry in @entries key i {
        <li class.bad={entry.event is not :enters(_)}>
          <b>"{entry.league}"</b>" " {words.about_event(entry.event)}
        </li>
      }
    </ol>
  </section>
}

view Controls() {
  <div class="controls">
    <button
      class="icon"
      aria-label={main_label()}
      data-tip={main_label()}
      on.click={if playback.is_finished { playback.rewind() } else { playback.toggle_pause() }}
    >
      <Icon
        name={
          if playback.is_finished {
            icons.rotate_ccw
          } else if playback.is_paused {
            icons.play
          } else {
            icons.pause
          }
        }
      />
    </button>
    <input
      type="range"
      aria-label="League"
      min="0"
      max={route.length}
      value={playback.league}
      on.input={playback.seek(value)}
    />
    <button
      class="ghost icon"
      aria-label="Faster"
      data-tip="Faster"
      aria-pressed={playback.is_hurried}
      on.click={playback.toggle_hurry()}
    >
      <Icon name={icons.fast_forward}/>
    </button>
    <button
      class="ghost icon"
      aria-label="Skip to the end"
      data-tip="Skip to the end"
      disabled={playback.is_finished}
      on.click={playback.skip_to_end()}
    >
      <Icon name={icons.skip_forward}/>
    </button>
  </div>
}

fn main_label() -> Text {
  if playback.is_finished { "Watch again" } else if playback.is_paused { "Play" } else { "Pause" }
}
