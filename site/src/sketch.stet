// Turns a line that's drawn freehand into a path along the grooves.
//
// The path keeps to whichever corner is nearest the pointer, and takes back a step that's retraced.
// So it passes each stitch's middle on the same side as the line does, unless the line grazes it.
import ./grid { Corner, stitches_within }
import ./plane { Point, place_of }

// A fast pointer is followed in hops of this length, so that it can't jump over a stitch.
const hop = 0.1

// A line that never takes in this much area is a stroke or a slipped tap, even if a stitch's middle
// happens to be in the sliver. A whole stitch has an area of 2.6.
const least_area = 0.2

pub type Sketch {
  rounds: Int,
  start: Point,
  pub readonly pointer: Point,
  pub readonly trail: List<Corner>,
  area: F64 = 0.0,  // What the line takes in, if it's closed now. Counterclockwise is negative.
  has_gone_round: Bool = false,
}

pub fn Sketch.new(rounds: Int, start: Point) -> Sketch {
  target = start.kept_within(rounds)
  corners = stitches_within(rounds).flat_map(stitch => stitch.corners())
  Sketch { rounds, start, pointer: start, trail: [nearest(corners, target)] }
}

pub fn Sketch.move_to(edit self, point: Point) {
  hops = ((point - @pointer).length() / hop).ceil().to_int_clamped(1, 10_000)
  for i in 1..=hops {
    @step_toward(@pointer.toward(point, F64(i) / F64(hops)).kept_within(@rounds))
  }

  (from, to) = (@pointer - @start, point - @start)
  @area += (from.x * to.y - from.y * to.x) / 2.0

  // This is remembered, since the two halves of a figure of eight cancel.
  if @area.abs() >= least_area { @has_gone_round = true }
  @pointer = point
}

fn Sketch.step_toward(edit self, target: Point) {
  loop {
    here = @trail[@trail.size - 1]
    next = nearest([here] + here.neighbors(), target)
    if next == here { return }
    if @trail.size > 1 and next == @trail[@trail.size - 2] {
      _ = @trail.pop()
    } else {
      @trail.push(next)
    }
  }
}

// The path that letting go now would give, with a straight line back to the start.
pub fn Sketch.closed(self) -> List<Corner> {
  if not @has_gone_round { return [@trail[0]] }

  var sketch = copy self
  sketch.move_to(@start)
  sketch.step_toward(place_of(@trail[0]))

  // A lasso's tail is walked out and back, and encloses nothing, so it's trimmed off.
  var first = 0, last = sketch.trail.size - 1
  while last - first >= 2 and sketch.trail[first + 1] == sketch.trail[last - 1] {
    first += 1
    last -= 1
  }

  sketch.trail[first..=last]
}

fn nearest(corners: [Corner], target: Point) -> Corner {
  corners.min_by(corner => (place_of(corner) - target).length()) else panic("there are no corners")
}
