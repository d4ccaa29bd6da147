// Dragging the picture sideways moves through time.
import ./viewing

// A press that moves less than this many pixels is a click.
const slack = 4.0

data Grip { pointer: Int, x: F64, year: Int }

var grip: Grip? = none

// Whether the latest press became a drag. The browser sends a click after it all the same.
pub var has_dragged = false

pub fn begin(event: PointerEvent) {
  if event.button != 0 { return }
  @grip = Grip { pointer: event.id, x: event.client_x, year: viewing.year }
  @has_dragged = false
}

pub fn follow(event: PointerEvent) {
  held = @grip else return
  distance = event.client_x - held.x
  if event.id != held.pointer or (distance.abs() < slack and not @has_dragged) { return }
  @has_dragged = true
  viewing.go_to(held.year + (distance / viewing.axis.pixels_per_year()).round().to_int_clamped())
}

pub fn end() { @grip = none }
