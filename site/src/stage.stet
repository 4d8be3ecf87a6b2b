// The canvas, and the loop that paints it.
import browser
import ./art/garden
import ./art/pen { Pen }
import ./game

pub view Stage() {
  <div class="stage">
    <canvas role="img" aria-label="The palace grounds" on.mount={await animate(element)}></canvas>
  </div>
}

fn animate(canvas: HTMLCanvasElement) {
  context = canvas.get_context("2d") else return
  loop {
    now = await Window.next_frame()
    fit(canvas, context)
    garden.draw(context, game.palace, game.weather, now / 1000.0)
    garden.air(context, game.weather, now / 1000.0)
  }
}

// Gives the canvas a pixel for each of the screen's, and scales the pen to match.
fn fit(canvas: HTMLCanvasElement, context: Pen) {
  scale = F64(canvas.client_width) * min(window.device_pixel_ratio, 2.0) / pen.width
  wide = (pen.width * scale).round().to_int_clamped(1, 4096)
  if canvas.width != wide {
    canvas.width = wide
    canvas.height = (pen.height * scale).round().to_int_clamped(1, 4096)
  }

  context.set_transform(scale, 0, 0, scale, 0, 0)
}
