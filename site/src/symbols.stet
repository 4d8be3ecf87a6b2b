// The small pictures that stand for geese, outings and the weather.
import icons { Icon }
import ./art/bird
import ./rules/goose { Goose }
import ./rules/training { Outing, Weather }

pub view Portrait(goose: Goose) {
  live plumage = bird.plumage_of(goose)

  <svg class="portrait" viewBox="0 0 32 32" aria-hidden="true">
    <rect width="32" height="32" fill={bird.ribbon_of(goose)} opacity="0.55"/>
    <path d="M19 9L30 15L19 17z" fill={@plumage.beak}/>
    <path d="M7 33Q10 24 8 14A7 7 0 1 1 19 18Q16 22 19 33z" fill={@plumage.neck}/>
    if @plumage == :canada { <ellipse cx="15" cy="14" rx="3.6" ry="5" fill="white"/> }
    <circle cx="16" cy="12" r="1.5" fill="#3a2f3d"/>
    <path d="M6 22v8l14-8v8z" fill={bird.ribbon_of(goose)}/>
  </svg>
}

pub view OutingIcon(outing: Outing) {
  match outing {
    :rest => <Icon name={icons.moon}/>
    :paddle => <Icon name={icons.waves}/>
    :laps => <Icon name={icons.refresh_cw}/>
    :haul => <Icon name={icons.weight}/>
    :nursery => <Icon name={icons.heart}/>
  }
}

pub view WeatherIcon(weather: Weather) {
  match weather {
    :fair => <Icon name={icons.cloud_sun}/>
    :breezy => <Icon name={icons.wind}/>
    :rainy => <Icon name={icons.cloud_rain}/>
    :scorching => <Icon name={icons.thermometer_sun}/>
  }
}

// A button that's only an icon.
pub view Tool(label: Str, icon: icons.Drawing, ...button) {
  <button class="ghost icon" aria-label={label} data-tip={label} ...><Icon name={icon}/></button>
}
