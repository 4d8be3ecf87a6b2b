// The summer that's being played, which the browser keeps between visits.
import storage
import ./rules/goose { Goose }
import ./rules/season { weeks }
import ./rules/summer { Summer }
import ./rules/training { Weather }

var first_summer = Summer(new_seed(), :lodge)

live saved = storage.slot("summer", @first_summer)

pub live summer = @saved.value
pub live season = @summer.season()
pub live palace = @season.palace(@summer.passed)
pub live timeline = @summer.timeline()
pub live is_over = @summer.passed == weeks

pub live weather: Weather = if @is_over {
  :fair
} else {
  @season.forecast(@summer.passed, @summer.passed) else :fair
}

// The goose whose chart is showing.
pub var chosen = Goose.agatha

pub fn choose(goose: Goose) { @chosen = goose }

fn new_seed() -> u32 { u32(Random.below(1_000_000)) }
