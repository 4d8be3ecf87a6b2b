// The canvas, and the loop that paints it.
import browser
import ./art/garden
import ./art/grounds { Grounds, Resident }
import ./art/pen { Pen }
import ./art/roof
import ./art/voyage
import ./game
import ./playback
import ./rules/goose { Goose }
import ./rules/training { Outing }
import ./sound

var lawn = Grounds()

live residents = Goose.all.map(resident)

live shows_roof = if game.summer.has_left { playback.shows_halt } else { game.job == :ropes }

live description = if @shows_roof {
  "The palace from above"
} else if game.summer.has_left {
  "The palace in flight"
} else {
  "The palace grounds"
}

fn resident(goose: Goose) -> Resident {
  (plan, passed) = (game.summer.plan, game.summer.passed)
  resting: Outing? = if plan.can_fly(goose, passed) { :rest } else { none }
  Resident {
    goose,
    outing: if game.is_training_over { resting } else { plan.outing(goose, passed) },
    weariness: F64(game.timeline[passed][Int(goose)].tiredness) / F64(training.spent),
    care: plan.care(goose, passed),
  }
}

// A click on a goose is a shortcut for the button with its name, which keyboards can reach.
pub view Stage(children: view()) {
  <div class="stage" role="presentation" on.click={choose_at(event)}>
    <canvas role="img" aria-label={@description} on.mount={await animate(element)}></canvas>
    children()
  </div>
}

fn choose_at(event: PointerEvent) {
  if game.summer.has_left or game.job != :outings { return }
  point = pen.at(event.x, event.y) * (pen.width / event.width)
  goose = @lawn.goose_at(point) else return
  game.choose(goose)
  sound.honk(goose)
}

fn animate(canvas: HTMLCanvasElement) {
  context = canvas.get_context("2d") else return
  var last_frame = await Window.next_frame()
  loop {
    now = await Window.next_frame()
    seconds = (now - last_frame) / 1000.0
    last_frame = now
    fit(canvas, context)

    // For someone who asks for less motion, the scenery stands still and things jump to their
    // places.
    if Window.matches_media("(prefers-reduced-motion: reduce)") {
      paint(context, 0.0, 60.0)
    } else {
      paint(context, now / 1000.0, seconds)
    }
  }
}

// `time` is on the scenery's clock, and `seconds` have passed since the last frame.
fn paint(context: Pen, time: F64, seconds: F64) {
  if @shows_roof and game.flight_on_ground is some(flight) {
    return roof.draw(context, flight, time)
  }

  if game.journey is some(journey) {
    return voyage.draw(context, game.summer.residence, journey, playback.position, time)
  }

  @lawn.move(@residents, time, seconds)
  garden.draw(context, game.summer.residence, game.palace, game.weather, time)
  @lawn.draw(context, @residents, game.chosen, time)
  garden.air(context, game.weather, time)
}

// Gives the canvas a pixel for each of the screen's, and scales the pen to match.
fn fit(canvas: HTMLCanvasElement, context: Pen) {
  scale = F64(canvas.client_width) * min(window.device_pixel_ratio, 2.0) / pen.width
  wide = (pen.width * scale).round().to_int_clamped(1, 4096)
  if canvas.width != wide {
    canvas.width = wide
    canvas.height = (pen.height * scale).round().to_int_clamped(1, 4096)
  }

  context.set_transform(scale, 0, 0, scale, 0, 0)
}
