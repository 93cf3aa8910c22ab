import math { tau }

import ./helpers { at }
import ./loops { Loop, Refusal }
import ./patterns { Pattern }
import ./plane { middle_of }

fn drawn(line: [Point], rounds: Int = 3) -> List<Corner> {
  var sketch = Sketch(rounds, line[0])
  for point in line { sketch.move_to(point) }
  sketch.closed()
}

fn arc(middle: Point, radius: F64, degrees: Int) -> List<Point> {
  List.filled_by(degrees / 10 + 1, i => middle + Point.at_angle(F64(i) * tau / 36.0) * radius)
}

test "a small circle encloses any one stitch, even at the edge" {
  (rounds, radius) = (each(Pattern.all).rounds, each(0.3, 1.2))
  for stitch in stitches_within(rounds) {
    route = Loop.along(drawn(arc(middle_of(stitch), radius, 360), rounds: rounds))
    expect route.inside(rounds + 1) == [stitch] and route.direction() == 1
  }
}

test "a circle that stops short or runs on still closes, the way that it was drawn" {
  line = arc(Point {}, 2.4, each(300, 360, 420))
  expect Loop.along(drawn(line)).inside(4) == stitches_within(1)
  expect Loop.along(drawn(line.reversed())).direction() == -1
}

test "a line beyond the chart hugs its edge" {
  route = Loop.along(drawn(arc(Point {}, 40.0, 360)))
  expect route.inside(4) == stitches_within(3) and route.length() == 42
}

test "a tail and a doubling back cost nothing" {
  ring = arc(Point {}, 0.9, 360)
  line = [Point { x: 4.0, y: 0.7 }] + ring[..10] + [Point { x: 0.1, y: 2.4 }] + ring[9..]
  expect Loop.along(drawn(line)).inside(4) == [at(0, 0)]
}

test "a figure of eight crosses itself, and a short stroke isn't a loop" {
  eight = List.filled_by(37, i => {
    angle = F64(i) * tau / 36.0
    Point { x: 4.0 * angle.sin(), y: 0.3 + 2.5 * (2.0 * angle).sin() }
  })

  expect Loop.along(drawn(eight)) fails Refusal.crosses_itself
  expect Loop.along(drawn(arc(Point {}, 2.4, 720))) fails Refusal.crosses_itself
  expect Loop.along(drawn([
    Point { x: -3.0, y: 0.4 },
    Point { x: 3.0, y: 0.9 },
  ])) fails Refusal.not_closed
}

test "any scribble stays in the grooves, and ends where it began" (line: List<(i8, i8)>) {
  points = [Point {}] + line.map(((x, y)) => Point { x: F64(x) / 12.0, y: F64(y) / 12.0 })
  path = drawn(points.reversed())
  corners = stitches_within(3).flat_map(stitch => stitch.corners())
  expect path.first() == path.last() and path.all(corner => corners.has(corner))
  for i in 1..path.size { expect path[i - 1].neighbors().has(path[i]) }
}

// A line through the middle of a stitch, as far to either side of it as `miss`, whose halfway point
// is pushed aside by `bow`.
fn stroke(degrees: Int, length: F64, miss: F64, bow: F64) -> List<Point> {
  along = Point.at_angle(F64(degrees).to_radians())
  [(-0.4, 0.0), (-0.1, bow), (0.2, bow), (0.6, 0.0)].map(
    ((part, aside)) => along * (part * length) + along.quarter_turned() * (miss + aside)
  )
}

test "a slip of the hand is never taken for a loop, whichever way it goes" {
  (length, bow) = (each(0.3, 0.7, 1.2), each(0.0, 0.05, -0.15))
  for degrees in 0..360 by 15 {
    for miss in [0.0, 0.01, -0.03, 0.1] {
      expect Loop.along(drawn(stroke(degrees, length, miss, bow))) fails Refusal.not_closed
    }
  }
}

test "nor is a straight line, however many middles it grazes" (degrees: u8, miss: i8) {
  line = stroke(Int(degrees) * 15, 11.0, F64(miss) / 2000.0, 0.0)
  expect Loop.along(drawn(line)) fails Refusal.not_closed
}
