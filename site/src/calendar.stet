// The plan of outings, with a row for each goose and a column for each week.
import icons { Icon }
import ./game
import ./presses
import ./rules/flight
import ./rules/goose { Goose, flock_size }
import ./rules/season { Week, weeks }
import ./rules/summer { Block, Cell }
import ./rules/training { Outing, rounded }
import ./symbols { OutingIcon, Portrait, WeatherIcon }
import ./words

// The one cell that Tab stops at. The arrow keys move it.
var cursor = Cell { goose: :agatha, week: 0 }

pub view Brushes() {
  <div class="brushes" role="group" aria-label="Outing to plan">
    for outing in Outing.all {
      <button
        class="plain outing-{outing.name}"
        aria-pressed={game.brush == outing}
        disabled={game.is_training_over}
        on.click={game.pick_brush(outing)}
      >
        <OutingIcon outing={outing}/>
        {outing.title}
      </button>
    }
  </div>
  <p class="brush-hint muted">{words.about_outing(game.brush)}</p>
}

pub view Calendar() {
  <div class="calendar">
    <div class="line months">
      <span></span>
      <div>
        for month in words.months { <span>{month}</span> }
      </div>
      <span class="on-the-day">"On the day"</span>
    </div>
    <div class="line heads">
      <span></span>
      <div class="weeks">
        for week in 0..weeks { <WeekHead week={week}/> }
      </div>
      <span class="strength">"Strength"</span>
      <span class="tired">"Tired"</span>
      <span tabindex="0" data-tip="The most that it could carry all the way south, in still air">
        "Carries"
      </span>
    </div>
    for goose in Goose.all { <GooseLine goose={goose}/> }
  </div>
}

view WeekHead(week: Week) {
  live weather = game.season.forecast(week, game.summer.passed)
  live outlook = @weather.map(known => words.about_weather(known)) else "Too far off to forecast"

  <button
    class="plain week-head weather-{@weather?.name else "unknown"}"
    class.now={week == game.summer.passed}
    aria-label="Plan week {week + 1} for everyone"
    data-tip={@outlook}
    aria-disabled={week < game.summer.passed}
    on.click={presses.click_heading(event, column_of(week))}
  >
    "{week + 1}"
    if @weather is some(known) {
      <WeatherIcon weather={known}/>
    } else {
      <span class="unknown">"?"</span>
    }
  </button>
}

fn column_of(week: Week) -> Block {
  Block { from: Cell { goose: :agatha, week }, to: Cell { goose: :horace, week } }
}

view GooseLine(goose: Goose) {
  live bird = game.timeline[weeks][Int(goose)]

  <div
    class="line goose-line"
    class.chosen={game.chosen == goose}
    class.ends-family={goose.mate() is none}
    id="line-{goose.name}"
    role="group"
    aria-label={goose.title}
  >
    <button class="plain who" aria-label="About {goose.title}" on.click={game.choose(goose)}>
      <Portrait goose={goose}/>
      <span>{goose.title}<small>{@bird.nature.title}</small></span>
    </button>
    <div
      class="weeks"
      on.pointerdown={presses.press_cell(event, cell_under(event, goose))}
      on.pointermove={game.extend_stroke(cell_under(event, goose))}
      on.pointerup={game.end_stroke()}
      on.pointercancel={game.cancel_stroke()}
    >
      for week in 0..weeks { <Day cell={Cell { goose, week }}/> }
    </div>
    if game.summer.plan.can_fly(goose, weeks) {
      <span class="figure strength">"{rounded(@bird.strength())} lb"</span>
      <span class="figure tired">"{rounded(@bird.tiredness)}%"</span>
      <b class="figure">"{flight.capacity(@bird)} lb"</b>
    } else {
      <span class="figure nestling muted">"In the nest"</span>
    }
  </div>
}

// The rows are all as tall as each other, so a drag that leaves its own row can count the others.
fn cell_under(event: PointerEvent, goose: Goose) -> Cell {
  row = F64(Int(goose)) + event.y / event.height
  Cell {
    goose: Goose.all[row.to_int_clamped(0, flock_size - 1)],
    week: (event.x / event.width * F64(weeks)).to_int_clamped(0, weeks - 1),
  }
}

view Day(cell: Cell) {
  live planned = game.summer.plan.at(cell.goose, cell.week)
  live is_in_nest = game.summer.plan.outing(cell.goose, cell.week) is none
  live is_wasted = game.summer.plan.is_wasted(game.timeline, cell.goose, cell.week)
  live doing = if @is_in_nest {
    "In the nest"
  } else if @is_wasted {
    "{@planned.title}, overtired"
  } else {
    Text(@planned.title)
  }

  <button
    id="day-{cell.goose.name}-{cell.week}"
    class="plain day outing-{@planned.name}"
    class.past={cell.week < game.summer.passed}
    class.in-nest={@is_in_nest}
    class.wasted={@is_wasted}
    class.stroked={game.stroke is some(block) and block.has(cell.goose, cell.week)}
    aria-label="{cell.goose.title}, week {cell.week + 1}: {@doing}"
    tabindex={if @cursor == cell { 0 } else { -1 }}
    on.focus={@cursor = cell}
    on.keydown={move_cursor(event, cell)}
    on.click={if event.click_count == 0 { game.paint(Block { from: cell, to: cell }) }}
  >
    if @is_in_nest { <Icon name={icons.egg}/> } else { <OutingIcon outing={@planned}/> }
  </button>
}

fn move_cursor(event: KeyEvent, from: Cell) {
  (down, across) = match event.key {
    "ArrowUp" => (-1, 0)
    "ArrowDown" => (1, 0)
    "ArrowLeft" => (0, -1)
    "ArrowRight" => (0, 1)
    else => return
  }

  event.prevent_default()
  goose = Goose.all[(Int(from.goose) + down).clamp(0, flock_size - 1)]
  game.choose(goose)
  Window.focus("day-{goose.name}-{(from.week + across).clamp(0, weeks - 1)}")
}
