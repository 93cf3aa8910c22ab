// What the mouse and fingers do on the canvas: a drag draws a loop, and a tap picks a stitch. Once
// the fabric has relaxed, a drag turns it over.
import extra/gestures

import ../drawing
import ../game
import ../plane { Frame, Point, stitch_at }
import ../relaxing

var pointers = gestures.Pointers.new()

// Where the pointer went down, until it has moved far enough to be a drag.
var pressed_at: Point? = none

// A drag goes on until it's let go, even if its line has been abandoned.
pub live is_down = @pointers.count() > 0
pub live is_dragging = @is_down and @pressed_at is none

// The two halves of a double click or tap are at most this far apart.
pub const double_press_milliseconds = 500.0
const double_press_pixels = 30.0

data Lift { in_window: Point, time: F64 }

// The latest press that ended anywhere else on the page.
var elsewhere: Lift? = none

pub fn lift_elsewhere(event: PointerEvent) {
  @elsewhere = Lift { in_window: in_window(event), time: event.time_stamp }
}

// If the first half of a double press closes a dialog, the second lands on the chart behind it.
fn is_rest_of_double_press(event: PointerEvent) -> Bool {
  @elsewhere is some(first)
    and event.time_stamp - first.time <= double_press_milliseconds
    and (in_window(event) - first.in_window).length() <= double_press_pixels
}

pub fn press(event: PointerEvent) {
  if event.button != 0 or is_rest_of_double_press(event) { return }
  @pointers.press(event)

  // A second finger calls off what the first was doing.
  drawing.abandon_sketch()
  @pressed_at = if @pointers.count() == 1 { place_of(event) } else { none }
}

pub fn move(event: PointerEvent) {
  motion = @pointers.move(event) else return
  if game.survey.is_over { return relaxing.turn_by(motion.dx, motion.dy) }
  if @pressed_at.take() is some(start) { drawing.begin_sketch(start) }
  drawing.extend_sketch(place_of(event))
}

pub fn lift(event: PointerEvent) {
  event.stop_propagation()  // The page would take it for a lift elsewhere.
  is_tap = @pointers.lift(event)
  @pressed_at = none
  if not is_tap { return drawing.finish_sketch() }
  drawing.tap(stitch_at(place_of(event), game.pattern.rounds))
}

pub fn cancel(event: PointerEvent) {
  @pointers.cancel(event)
  @pressed_at = none
  drawing.abandon_sketch()
}

// The whole page listens for this, since a finger that drags doesn't give the chart the focus.
pub fn escape(event: KeyEvent) {
  if @is_down and not event.repeat and not game.survey.is_over { drawing.clear_line() }
}

fn place_of(event: PointerEvent) -> Point {
  frame = Frame { width: event.width, height: event.height, rounds: game.pattern.rounds }
  frame.to_chart(Point { x: event.x, y: event.y })
}

fn in_window(event: PointerEvent) -> Point { Point { x: event.client_x, y: event.client_y } }
