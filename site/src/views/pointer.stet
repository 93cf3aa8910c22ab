// What the mouse and fingers do on the canvas: a drag draws a loop, and a tap picks a stitch. Once
// the fabric has relaxed, a drag turns it over.
import extra/gestures

import ../drawing
import ../game
import ../plane { Frame, Point, stitch_at }
import ../relaxing
import ./slips

var pointers = gestures.Pointers.new()

// Where the pointer went down, until it has moved far enough to be a drag.
var pressed_at: Point? = none

// A drag goes on until it's let go, even if its line has been abandoned.
pub live is_down = @pointers.count() > 0
pub live is_dragging = @is_down and @pressed_at is none

pub fn press(event: PointerEvent) {
  if event.button != 0 or slips.is_rest_of_click(event) { return }
  @pointers.press(event)

  // A second finger calls off what the first was doing.
  drawing.abandon_sketch()
  @pressed_at = if @pointers.count() == 1 { place_of(event) } else { none }
}

pub fn move(event: PointerEvent) {
  motion = @pointers.move(event) else return
  if game.survey.is_over { return relaxing.turn_by(motion.dx, motion.dy) }
  if @pressed_at.take() is some(start) { drawing.begin_sketch(start) }
  drawing.extend_sketch(place_of(event))
}

pub fn lift(event: PointerEvent) {
  event.stop_propagation()  // Otherwise a quick second tap would be taken for a slip.
  is_tap = @pointers.lift(event)
  @pressed_at = none
  if not is_tap { return drawing.finish_sketch() }
  drawing.tap(stitch_at(place_of(event), game.pattern.rounds))
}

pub fn cancel(event: PointerEvent) {
  @pointers.cancel(event)
  @pressed_at = none
  drawing.abandon_sketch()
}

fn place_of(event: PointerEvent) -> Point {
  frame = Frame { width: event.width, height: event.height, rounds: game.pattern.rounds }
  frame.to_chart(Point { x: event.x, y: event.y })
}
