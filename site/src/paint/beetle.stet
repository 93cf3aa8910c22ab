// The beetle, and the arrow that it carries.
import browser
import math { pi, tau }

import ../loops { Loop }
import ../plane { Point, place_of }
import ../survey { Reading }
import ./pen { Pen, disc, ink, join }
import ./threads { shadow, white }

const black = "#15100e"

// The turn is spread evenly over the walk, so watching it doesn't show where the turning came from.
pub fn paint_walker(pen: Pen, reading: Reading, progress: F64, rounds: Int) {
  steps = progress * F64(reading.route.length())
  place = place_along(reading.route, steps)
  heading =
    (place_along(reading.route, steps + 0.3) - place_along(reading.route, steps - 0.3)).angle()

  // On a large chart the stitches are small, but the beetle still has to be easy to see.
  size = 0.36 + 0.06 * F64(rounds)
  paint_carrier(pen, place, size, heading, steps, F64(reading.turn) * progress)
}

pub fn paint_waiting_beetle(pen: Pen, place: Point, heading: F64) {
  paint_carrier(pen, place, 0.48, heading, 0.0, 0.0)
}

fn paint_carrier(pen: Pen, place: Point, size: F64, heading: F64, steps: F64, sixths: F64) {
  pen.save()
  pen.translate(place.x, place.y)
  pen.scale(size, size)
  paint_beetle(pen, heading, steps)
  paint_arrow(pen, sixths)
  pen.restore()
}

// This follows the same curve as the thread, which rounds off each corner.
fn place_along(route: Loop, steps: F64) -> Point {
  corner = steps.floor().to_int_clamped()
  near = [0, 1, 2].map(i => place_of(route.path[(corner + i).floor_mod(route.length())]))
  (from, bend, to) = (near[0].toward(near[1], 0.5), near[1], near[1].toward(near[2], 0.5))
  part = steps - steps.floor()
  from.toward(bend, part).toward(bend.toward(to, part), part)
}

fn paint_beetle(pen: Pen, heading: F64, steps: F64) {
  pen.save()
  pen.rotate(heading)
  disc(pen, Point {}, 1.05, "rgb(0 0 0 / 0.18)")
  for side in [-1.0, 1.0] {
    paint_legs(pen, side, (steps * tau).sin() * 0.18 * side)
    join(pen, [
      Point { x: 0.95, y: 0.1 * side },
      Point { x: 1.3, y: 0.25 * side },
      Point { x: 1.4, y: 0.5 * side },
    ])
    ink(pen, 0.07, black)
  }

  disc(pen, Point { x: 0.75 }, 0.36, black)
  for side in [-1.0, 1.0] { disc(pen, Point { x: 0.92, y: 0.17 * side }, 0.08, "white") }
  paint_shell(pen)
  pen.restore()
}

// A beetle walks on three legs at a time, so the middle one swings against the other two.
fn paint_legs(pen: Pen, side: F64, swing: F64) {
  for (hip, reach) in [(0.4, 0.35 + swing), (0.0, -swing), (-0.4, swing - 0.35)] {
    knee = Point { x: hip + reach * 0.4, y: 0.85 * side }
    join(pen, [Point { x: hip, y: 0.4 * side }, knee, Point { x: hip + reach, y: 1.08 * side }])
    ink(pen, 0.11, black)
  }
}

fn paint_shell(pen: Pen) {
  sheen = pen.create_radial_gradient(0.1, -0.25, 0.05, 0, 0, 0.9)
  sheen.add_color_stop(0.0, "#6ff0c8")
  sheen.add_color_stop(0.5, "#0f9480")
  sheen.add_color_stop(1.0, "#0a3d52")
  pen.begin_path()
  pen.ellipse(-0.1, 0, 0.8, 0.64, 0, 0, tau)
  pen.fill_style = sheen
  pen.fill()
  ink(pen, 0.06, black)
  join(pen, [Point { x: -0.9 }, Point { x: 0.7 }])
  ink(pen, 0.05, black)
}

// The arrow always sets out pointing up the page.
fn paint_arrow(pen: Pen, sixths: F64) {
  pen.rotate(sixths * pi / 3.0)
  half = [(0.1, 0.4), (0.1, -1.45), (0.42, -1.3), (0.0, -2.3)]
  outline = half + half.reversed().map(((x, y)) => (-x, y))
  join(pen, outline.map(((x, y)) => Point { x, y }))
  pen.close_path()
  ink(pen, 0.14, shadow)
  pen.fill_style = white
  pen.fill()
}
