// Tells a tap or a drag from a scroll. A slider jumps to a finger as soon as it lands, before
// anyone knows which of them the touch will be.
import browser
import ./rules/point { Point }

// In pixels. Within this of where it landed, a finger may yet set off in any direction.
const wobble = 15.0

// Where each finger that's down landed.
var fingers = Map<Int, Point>()
pub live is_down = not @fingers.is_empty()

var has_dragged_sideways = false
pub live may_be_scroll = @is_down and not @has_dragged_sideways

// Whether a scroll or an interruption has taken the touch from the page. A slider may still follow
// it, until the last finger lifts.
pub var is_canceled = false

fn place(pointer: PointerEvent) -> Point { Point(pointer.client_x, pointer.client_y) }

pub fn land(pointer: PointerEvent) {
  forget_cancel()
  if not @is_down { @has_dragged_sideways = false }
  if pointer.touch or pointer.pen { @fingers[pointer.id] = place(pointer) }
}

pub fn move(pointer: PointerEvent) {
  start = @fingers.get(pointer.id) else return
  step = place(pointer) - start

  // A diagonal scrolls, so rounding mustn't tip it.
  if step.length() > wobble and step.x.abs() > step.y.abs() + 0.1 { @has_dragged_sideways = true }
}

pub fn lift(pointer: PointerEvent) { _ = @fingers.swap_remove(pointer.id) }

pub fn cancel() {
  if @is_down { @is_canceled = true }
  @fingers.clear()
}

// Any new press calls this too, since the end of a touch goes unheard if its element is removed.
pub fn forget_cancel() { @is_canceled = false }

// A canceled touch sends no more pointer events, so only a touch event tells when it's over.
pub fn end(event: EventHandle) {
  if browser.event_of(event)?.as<TouchEvent>() is some(touch) and touch.touches.is_empty() {
    @fingers.clear()
    forget_cancel()
  }
}
