// Making a loop: drawing a line, and then reshaping, reversing or clearing what it leaves.
import ./draft { Draft }
import ./game
import ./grid { Stitch }
import ./plane { Point }
import ./sketch { Sketch }
import ./walking

// The line under the pointer. The draft is left alone until it's finished, in case it's abandoned.
pub var sketch: Sketch? = none

pub live shown_draft = if @sketch is some(sketch) {
  Draft.along(sketch.closed())
} else {
  game.draft
}

pub live is_untouched =
  @shown_draft == :blank and game.survey.readings.is_empty() and game.survey.marks.is_empty()

pub fn begin_sketch(start: Point) {
  walking.skip_to_end()
  walking.put_reading_away()
  @sketch = Sketch(game.pattern.rounds, start)
  game.tell(:moved)
}

pub fn extend_sketch(point: Point) {
  if edit @sketch is some(sketch) { sketch.move_to(point) }
}

pub fn abandon_sketch() { @sketch = none }

pub fn finish_sketch() {
  if @sketch is some(sketch) { game.set_draft(game.draft.redrawn(sketch.closed())) }
}

pub fn clear_draft() { game.set_draft(:blank) }

// If a refused line is showing, only that goes.
pub fn clear_line_or_draft() {
  if game.draft is :ready(_) { clear_draft() } else { clear_line() }
}

pub fn clear_line() { game.set_draft(game.draft.tidied()) }

pub fn reverse_draft() {
  if game.draft.route() is some(route) { game.set_draft(:ready(route.reversed())) }
}

pub fn reshape_draft(stitch: Stitch) {
  if game.draft is :tangled(_, some(_)) { return clear_line() }
  if game.draft.route() is none { walking.put_reading_away() }
  if game.draft.toggled(stitch, game.pattern.rounds) is some(draft) {
    game.set_draft(draft)
  } else {
    game.tell(:refused(:would_split))
  }
}

// While a refused line shows, a tap only clears it away, even one that misses the chart.
pub fn tap(target: Stitch?) {
  if game.draft.is_refused_line() { return clear_line() }
  stitch = target else return
  if game.draft is :ready(_) { reshape_draft(stitch) } else { game.mark(stitch) }
}
