// The top of the page, which says what week it is and moves the summer on.
import widgets/toasts
import ./game
import ./rules/season { Whim, weeks }
import ./rules/summer { WeeksPassed }
import ./symbols { WeatherIcon }
import ./words

pub view Masthead() {
  <header class="masthead">
    <h1>"Geese for the Palace"</h1>
    <p class="date" role="status">
      if game.is_over {
        <b>"Departure day"</b>
      } else {
        <b>"Week {game.summer.passed + 1} of {weeks}"</b>
        <span class="muted">
          <WeatherIcon weather={game.weather}/>{words.about_weather(game.weather)}
        </span>
      }
    </p>
    <div class="turn">
      if not game.is_over {
        <button on.click={play_until(weeks)}>"Skip to departure"</button>
        <button class="primary" on.click={play_until(min(weeks, game.summer.passed + 1))}>
          "Play this week"
        </button>
      }
    </div>
  </header>
}

fn play_until(passed: WeeksPassed) {
  for whim in Whim.all {
    if game.summer.passed < whim.week <= passed {
      toasts.show(words.about_whim(whim), duration: 8s)
    }
  }

  game.play_until(passed)
}
