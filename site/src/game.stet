// The game that's being played, and all that can be done in it.
import ./draft { Draft }
import ./fabric { Fabric }
import ./grid { Stitch }
import ./plane { Point }
import ./sketch { Sketch }
import ./survey { Survey }

pub var survey = Survey.of(Fabric.crocheted(:acorn, Random.below(1_000_000_000)))
pub var draft = Draft.blank

// The line under the pointer. The draft is left alone until it's finished, in case it's abandoned.
pub var sketch: Sketch? = none

// Whether the latest try at reshaping the draft was turned down.
pub var would_split = false

pub live pattern = @survey.pattern()
pub live shown_draft = if @sketch is some(sketch) { Draft.along(sketch.closed()) } else { @draft }

pub fn begin_sketch(start: Point) { @sketch = Sketch(@pattern.rounds, start) }

pub fn extend_sketch(point: Point) {
  if edit @sketch is some(sketch) { sketch.move_to(point) }
}

pub fn abandon_sketch() { @sketch = none }

pub fn finish_sketch() {
  if @sketch is some(sketch) { set_draft(Draft.along(sketch.closed())) }
}

pub fn clear_draft() { set_draft(:blank) }

pub fn reverse_draft() {
  if @draft.route() is some(route) { set_draft(:ready(route.reversed())) }
}

pub fn reshape_draft(stitch: Stitch) {
  if @draft.toggled(stitch, @pattern.rounds) is some(draft) {
    set_draft(draft)
  } else {
    @would_split = true
  }
}

pub fn tap(stitch: Stitch) {
  if @draft is :ready(_) { reshape_draft(stitch) } else { clear_draft() }
}

fn set_draft(draft: Draft) {
  @draft = draft
  @sketch = none
  @would_split = false
}
