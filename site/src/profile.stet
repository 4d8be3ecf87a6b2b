// The chosen goose: who it is, and a chart of its summer.
import ./game
import ./rules/goose { Goose }
import ./rules/season { weeks }
import ./rules/training { fine, rounded }
import ./symbols { Portrait }
import ./words

pub view Profile(goose: Goose) {
  live birds = game.timeline.map(flock => flock[Int(goose)])
  live today = @birds[game.summer.passed]

  <section class="profile sheet" aria-label="The chosen goose">
    <header>
      <Portrait goose={goose}/>
      <h2>{goose.title}</h2>
      <span class="family muted">{words.about_family(goose)}</span>
      <span class="today">
        "Today: " <b class="strength">"{rounded(@today.strength())} lb strong"</b> ", "
        <b class="tiredness">"{rounded(@today.tiredness)}% tired"</b>
      </span>
    </header>
    <p class="nature"><b>"{@today.nature.title}. "</b>{words.about_nature(@today.nature)}</p>
    <Chart
      label="{goose.title}'s strength and tiredness, week by week"
      strengths={@birds.map(bird => rounded(bird.strength()))}
      tiredness={@birds.map(bird => rounded(bird.tiredness))}
      passed={game.summer.passed}
    />
  </section>
}

// Pounds and percent share one scale, on which each is a unit of the picture's height.
const baseline = 136
const week_width = 44

view Chart(label: Str, strengths: [Int], tiredness: [Int], passed: Int) {
  live limit = baseline - training.overtired / fine
  live right = weeks * week_width

  <svg class="chart" viewBox="-4 0 584 154" role="img" aria-label={label}>
    <rect class="gone" width={passed * week_width} height={baseline}/>
    for week in 0..weeks {
      <path class="grid" d="M{week * week_width} 0V{baseline}"/>
      <text x={week * week_width + week_width / 2} y="151" text-anchor="middle">"{week + 1}"</text>
    }
    <path class="grid" d="M0 {baseline}H{@right}V0"/>
    <polygon class="tiredness" points="{points(tiredness)} {@right},{baseline}"/>
    <path class="limit tiredness" d="M0 {@limit}H{@right}"/>
    <text class="tiredness" x="3" y={@limit + 12}>"overtired"</text>
    <Curve class="tiredness" values={tiredness} passed={passed} unit="%"/>
    <Curve class="strength" values={strengths} passed={passed} unit=" lb"/>
  </svg>
}

view Curve(values: [Int], passed: Int, unit: Str, ...g) {
  <g ...>
    <polyline points={points(values)}/>
    <circle cx={passed * week_width} cy={baseline - values[passed]} r="4"/>
    <text class="end" x={weeks * week_width + 7} y={baseline - values[weeks] + 4}>
      "{values[weeks]}{unit}"
    </text>
  </g>
}

fn points(values: [Int]) -> Text {
  List.filled_by(values.size, week => "{week * week_width},{baseline - values[week]}").join(" ")
}
