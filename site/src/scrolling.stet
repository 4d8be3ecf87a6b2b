// Tells a touch that scrolls the page, or stops it gliding, from one that's meant to plan.
import browser
import ./game

// The page counts as scrolling for this long after it has moved. A glide moves it every few frames.
const settling_time = 100ms

// Where the window was last seen on the page, from its left and its top.
var position = (0.0, 0.0)

// The latest press anywhere on the page. A finger is `stray` if the page was scrolling when it
// landed, or has scrolled since.
type Press = other | finger | stray

var press = Press.other

pub live is_stray_touch = @press == :stray

task watch {
  window.on_scroll(_ => look())

  // A page that's zoomed in can glide without the window hearing of it.
  if window.visual_viewport is some(viewport) { viewport.on_scroll(_ => look()) }

  // A scroll isn't told until the next frame, so these look too, before the page's own handlers.
  window.on_pointerdown(event => land(event.pointer_type == "touch"), capture: true)
  window.on_pointerup(_ => look(), capture: true)
}

action settle() {
  restart if running

  await sleep(settling_time)
}

fn land(is_finger: Bool) {
  look()
  @press = if not is_finger { :other } else if settle.running { :stray } else { :finger }
}

fn look() {
  viewport = window.visual_viewport else return
  before = replace(edit @position, (viewport.page_left, viewport.page_top))

  // A tap can make the page shorter, which pulls it down if its foot is in view. That's no scroll.
  below = F64(document.document_element.scroll_height) - viewport.page_top - viewport.height
  is_pulled_down = viewport.page_top < before.1 and below.abs() < 1.0
  if @position == before or is_pulled_down { return }

  settle()
  if @press == :finger {
    @press = :stray
    game.cancel_stroke()
  }
}
