// What the page says about things.
import ./rules/plan
import ./rules/training { Outing, Weather }

pub const months: List<Text> = ["June", "July", "August"]

pub fn about_outing(outing: Outing) -> Text {
  match outing {
    :rest => "Tiredness fades quickly, and strength only a little."
    :nursery =>
      "For parents. A gosling fledges after {plan.weeks_to_fledge} weeks with one of them."
    :paddle | :laps | :haul =>
      "A steady bird gains {outing.gain} lb of strength and {outing.effort}% tiredness."
  }
}

pub fn about_weather(weather: Weather) -> Text {
  match weather {
    :fair => "Fair"
    :breezy => "Breezy: practice builds {weather.gain - 100}% more strength"
    :rainy => "Rainy: practice builds {100 - weather.gain}% less strength"
    :scorching => "Heatwave: outings are {weather.effort - 100}% more tiring"
  }
}
