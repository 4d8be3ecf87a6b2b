// Decides whether a press on the calendar may plan. It may not if it's the second half of a double
// press on something else, or a touch that scrolls the page or stops it gliding.
import browser
import ./game
import ./rules/summer { Block, Cell }

const double_press_ms = 500.0
const double_press_pixels = 16.0

// The page counts as scrolling for this long after it has moved. A glide moves it every few frames.
const settling_time = 100ms

data Press { x: F64, y: F64, time: F64 }

// The last two presses anywhere on the page. One that was part of a stroke or stopped a scroll is
// none, since it can't be the first half of a double press.
var latest_press: Press? = none
var press_before: Press? = none

// What made the latest press. A finger is stray if the page was scrolling when it landed, or has
// scrolled since.
type Pointer = mouse_or_pen | finger | stray_finger

var pointer = Pointer.mouse_or_pen

// Where the window was last seen on the page, from its left and its top.
var position = (0.0, 0.0)

pub fn press_cell(event: PointerEvent, cell: Cell) {
  if game.stroke is not none {
    // A second finger means a pinch or a slip.
    game.cancel_stroke()
  } else if event.button == 0 and not is_second_half(event) and @pointer != :stray_finger {
    game.begin_stroke(cell)
  }

  // Only now is it known whether this press is part of a stroke.
  note_press(event.client_x, event.client_y)
}

pub fn click_heading(event: PointerEvent, column: Block) {
  is_by_key = event.click_count == 0
  if is_by_key or @pointer != :stray_finger { game.paint(column) }
}

// The first half of a double click on a button can uncover the calendar. Stet drops the second
// half's click, but a stroke doesn't wait for a click.
fn is_second_half(event: PointerEvent) -> Bool {
  first = @press_before else return false
  distance = max((event.client_x - first.x).abs(), (event.client_y - first.y).abs())
  event.time_stamp - first.time < double_press_ms and distance < double_press_pixels
}

task watch {
  window.on_scroll(_ => look_for_scroll())

  // A page that's zoomed in can glide without the window hearing of it.
  if window.visual_viewport is some(viewport) { viewport.on_scroll(_ => look_for_scroll()) }

  // These hear every press, even in a dialog, before the page's own handlers. They look for a
  // scroll too, since one isn't told until the next frame.
  window.on_pointerdown(event => land(event), capture: true)
  window.on_pointerup(_ => look_for_scroll(), capture: true)
}

fn land(event: browser.PointerEvent) {
  look_for_scroll()
  @pointer = if event.pointer_type != "touch" {
    :mouse_or_pen
  } else if settle.running {
    :stray_finger
  } else {
    :finger
  }

  @press_before = @latest_press
  note_press(event.client_x, event.client_y)
}

// The time is read from the page's clock, since a test can't set that of the browser's own event.
fn note_press(x: F64, y: F64) {
  @latest_press = if game.stroke is none and @pointer != :stray_finger {
    Press { x, y, time: window.performance.now() }
  } else {
    none
  }
}

action settle() {
  restart if running

  await sleep(settling_time)
}

fn look_for_scroll() {
  viewport = window.visual_viewport else return
  before = replace(edit @position, (viewport.page_left, viewport.page_top))

  // A tap can make the page shorter, which pulls it down if its foot is in view. That's no scroll.
  below = F64(document.document_element.scroll_height) - viewport.page_top - viewport.height
  is_pulled_down = viewport.page_top < before.1 and below.abs() < 1.0
  if @position == before or is_pulled_down { return }

  settle()
  if @pointer == :finger {
    @pointer = :stray_finger
    game.cancel_stroke()
  }
}
