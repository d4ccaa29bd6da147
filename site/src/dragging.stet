// Dragging the picture sideways moves through time.
import ./viewing

// A press that moves less than this many pixels is a click.
const slack = 4.0

// A browser may let a finger go 15 pixels before it decides whether to scroll.
const finger_slack = 16.0

data Grip { pointer: Int, x: F64, y: F64, year: Int }

var grip: Grip? = none

// Whether the latest press became a drag. The browser sends a click after it all the same.
pub var has_dragged = false

pub fn begin(event: PointerEvent) {
  if event.button != 0 { return }
  @grip = Grip { pointer: event.id, x: event.client_x, y: event.client_y, year: viewing.year }
  @has_dragged = false
}

// On a picture that doesn't fit the window, a finger is needed for scrolling.
pub fn follow(event: PointerEvent, fits: Bool) {
  held = @grip else return
  distance = event.client_x - held.x
  is_drag = if event.touch {
    fits and distance.abs() > max(finger_slack, (event.client_y - held.y).abs())
  } else {
    distance.abs() >= slack
  }

  if event.id != held.pointer or not (is_drag or @has_dragged) { return }
  @has_dragged = true
  viewing.go_to(held.year + (distance / viewing.axis.pixels_per_year()).round().to_int_clamped())
}

pub fn end() { @grip = none }

// The browser has taken the pointer, as it does to scroll, so it wasn't a drag after all.
pub fn cancel() {
  if @has_dragged and @grip is some(held) { viewing.go_to(held.year) }
  end()
}
