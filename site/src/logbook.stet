// The controls for watching the flight, and its log.
import icons
import ./playback
import ./rules/journey { Journey, take_off_event }
import ./rules/route { LandingPlace }
import ./symbols { Tool }
import ./words

pub view Logbook(journey: Journey) {
  live entries = journey.log.filter(entry => playback.has_reached(entry))

  <section class="logbook sheet" aria-label="The log">
    <Controls/>
    <ol role="log" tabindex="0" follow={@entries.size}>
      <li><b>"0"</b>" " {words.about_event(take_off_event(journey.start()))}</li>
      for i, entry in @entries key i {
        <li class.bad={entry.event is not :enters(_) | :halts | :lifts_off(_, _)}>
          <b>"{entry.league}"</b>" " {words.about_event(entry.event)}
        </li>
      }
    </ol>
  </section>
}

view Controls() {
  <div class="controls">
    <Tool
      id="play"
      label={
        if playback.is_at_end {
          "Watch again"
        } else if playback.is_paused {
          "Play"
        } else {
          "Pause"
        }
      }
      icon={
        if playback.is_at_end {
          icons.rotate_ccw
        } else if playback.is_paused {
          icons.play
        } else {
          icons.pause
        }
      }
      on.click={if playback.is_at_end { playback.rewind() } else { playback.toggle_pause() }}
    />
    <div class="route">
      <input
        type="range"
        aria-label="League"
        min="0"
        max={route.length}
        value={playback.league}
        on.input={playback.seek(value)}
      />
      <div class="places">
        for place in LandingPlace.all {
          <span
            role="img"
            aria-label="A landing place at league {place.league}"
            style.left="{place.league * 100 / route.length}%"
          >
            <icons.Icon name={icons.flag_triangle_right}/>"{place.league}"
          </span>
        }
      </div>
    </div>
    <Tool
      label="Faster"
      icon={icons.fast_forward}
      aria-pressed={playback.is_hurried}
      on.click={playback.toggle_hurry()}
    />
    <Tool
      label="Skip to the end"
      icon={icons.skip_forward}
      disabled={playback.is_at_end}
      on.click={playback.skip_to_end()}
    />
  </div>
}
