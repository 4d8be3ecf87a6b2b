// Giving out the ropes. A goose is picked up and put down by two clicks, or by one drag.
import browser
import icons { Icon }
import page
import extra/sortable/dragging
import ./art/pen
import ./art/roof
import ./game
import ./rules/flight { Flight }
import ./rules/goose { Goose }
import ./rules/rigging { Rope, rope_count }
import ./rules/season { weeks }
import ./rules/summer { Summer }
import ./rules/training { fine }
import ./sound
import ./symbols { Portrait }
import ./words

// The goose that was picked up, and the rope that it has been dragged over.
var picked: Goose? = none
var aimed_at: Rope? = none

// The goose that's waiting to be given a rope. The plan may have changed since it was picked up.
live held: Goose? = if @picked is some(goose) and game.summer.plan.can_fly(goose, weeks) {
  goose
} else {
  none
}

// What "Steady the palace" last did. It's told only while the summer is as that press left it.
data Steadying { told: Text, after: Summer }

var last_steadying: Steadying? = none

live status = if @held is none and @last_steadying is some(last) and last.after == game.summer {
  last.told
} else {
  words.about_holding(@held)
}

live drag = dragging.drag<Goose>(
  on.lift: lift(value),
  on.follow: aim(),
  on.drop: drop(),
  on.cancel: clear_hand_and_status(),
)

fn pick_up(goose: Goose) {
  @picked = goose
  game.choose(goose)
}

// The ropes' layer takes the pointer, so that a drag that ends where it began isn't also a click.
fn lift(goose: Goose) {
  pick_up(goose)
  @drag.capture_in(document.element("div.ropes"))
}

// Puts back any goose that was picked up, and stops telling of the last steadying.
pub fn clear_hand_and_status() {
  @picked = none
  @aimed_at = none
  @last_steadying = none
}

fn aim() {
  @aimed_at = none
  for rope in 0..rope_count {
    box = page.rect("#rope-{rope}") else continue
    (x, y) = (@drag.pointer.x - box.x, @drag.pointer.y - box.y)
    if 0.0 <= x <= box.width and 0.0 <= y <= box.height { @aimed_at = rope }
  }
}

fn drop() {
  if @held is some(goose) and @aimed_at is some(rope) { put_down(goose, rope) }
  clear_hand_and_status()
}

fn put_down(goose: Goose, rope: Rope) {
  game.give_rope(goose, rope)
  sound.honk(goose)
}

fn click_rope(rope: Rope, holder: Goose?) {
  if @held is some(goose) {
    put_down(goose, rope)
    clear_hand_and_status()
  } else if holder is some(goose) {
    pick_up(goose)
  }
}

fn steady() {
  flight = game.flight_on_ground else return
  swap = game.steadying_swap else return
  told = words.about_swap(flight.rigging, swap)
  clear_hand_and_status()
  game.steady()
  @last_steadying = Steadying { told, after: game.summer }

  // The button is about to be disabled, and would lose the focus.
  if game.steadying_swap is none { Window.focus("roster-status") }
}

// A button for each rope, which lies over its goose in the picture.
pub view RopeButtons(flight: Flight) {
  <div
    class="ropes"
    class.holding={@held is not none}
    on.touchmove={if @drag.is_lifted { event.prevent_default() }}
  >
    for rope in 0..rope_count { <RopeButton flight={flight} rope={rope}/> }
  </div>
}

view RopeButton(flight: Flight, rope: Rope) {
  live holder = flight.rigging.holders[rope]
  live place = roof.perch(rope)

  <button
    id="rope-{rope}"
    class="plain rope"
    class.aimed-at={@aimed_at == rope}
    aria-label="Rope {rope + 1}, {words.about_rope(rope)}: {@holder?.title else "empty"}"
    aria-pressed={@holder is not none and @holder == @held}
    style.left="{@place.x / pen.width * 100.0}%"
    style.top="{@place.y / pen.height * 100.0}%"
    on.pointerdown={if @holder is some(goose) { @drag.begin(goose, event.handle) }}
    on.click={click_rope(rope, @holder)}
  >
    if @holder is some(goose) {
      pounds = flight.load_of(goose)
      <span class="plate" class.over={pounds > flight.capacity_of(goose)}>
        <b>{goose.title}</b>" {pounds} lb"
      </span>
    } else {
      <span class="plate vacant">"Rope {rope + 1}"</span>
    }
  </button>
}

pub view Roster(flight: Flight) {
  // The bars are drawn to a scale on which this fills the row. A goose can carry far more from a
  // halt, so there it's the most that any can.
  live bar_pounds: Int = match flight.ground() {
    :lawn => 140
    :halt => Goose.all.map(goose => flight.capacity_of(goose)).max() else never
  }

  <div class="roster-head">
    <p id="roster-status" class="muted" role="status" tabindex="-1">{@status}</p>
    <div>
      <button class="small" disabled={not game.can_fill_ropes} on.click={game.fill_ropes()}>
        "Fill empty ropes"
      </button>
      <button class="small" disabled={game.steadying_swap is none} on.click={steady()}>
        "Steady the palace"
      </button>
    </div>
  </div>
  <p class="legend muted">{words.about_loads(flight, game.pounds_to_come)}</p>
  <ul class="roster" on.touchmove={if @drag.is_lifted { event.prevent_default() }}>
    for goose in Goose.all {
      <li
        id="roster-{goose.name}"
        class.held={@held == goose}
        class.ends-family={goose.mate() is none}
      >
        <RosterRow flight={flight} goose={goose} bar_pounds={@bar_pounds}/>
      </li>
    }
  </ul>
  if @drag.is_lifted and @held is some(goose) {
    <div class="ghost-goose" style.left="{@drag.pointer.x}px" style.top="{@drag.pointer.y}px">
      <Portrait goose={goose}/>
    </div>
  }
}

view RosterRow(flight: Flight, goose: Goose, bar_pounds: Int) {
  live can_fly = game.summer.plan.can_fly(goose, weeks)
  live rope = flight.rigging.rope_of(goose)
  live capacity = flight.capacity_of(goose)
  live pounds = flight.load_of(goose)

  <button
    class="plain pick"
    aria-label="Pick up {goose.title}"
    aria-describedby={if flight.ground() == :halt { "tired-{goose.name}" } else { none }}
    aria-pressed={@held == goose}
    disabled={not @can_fly}
    on.pointerdown={if @can_fly { @drag.begin(goose, event.handle) }}
    on.click={if @held == goose { clear_hand_and_status() } else { pick_up(goose) }}
  >
    <Portrait goose={goose}/>
    <span>
      <b>{goose.title}</b>
      if flight.ground() == :halt {
        <small id="tired-{goose.name}">"{flight.bird(goose).tiredness / fine}% tired"</small>
      }
    </span>
    if @can_fly {
      <span class="muted">{@rope.map(taken => "Rope {taken + 1}") else "No rope"}</span>
      <span class="bar" style.width="{min(100, @capacity * 100 / bar_pounds)}%">
        <i
          class.over={@pounds > @capacity}
          style.width="{min(100, @pounds * 100 / max(1, @capacity))}%"
        ></i>
      </span>
      <span class="pounds" class.danger={@pounds > @capacity}>"{@pounds} of {@capacity} lb"</span>
    } else {
      <span class="nestling">"Too young, and rides indoors"</span>
    }
  </button>
  <button
    class="ghost icon small"
    aria-label="Stand {goose.title} down"
    disabled={@rope is none}
    on.click={game.stand_down(goose)}
  >
    <Icon name={icons.x}/>
  </button>
}
