// Loops are laid on the chart as threads.
import browser

import ../draft { Draft, knots_in }
import ../grid { Corner, Stitch }
import ../loops { Loop }
import ../plane { Point, place_of }
import ./pen { Pen, disc, ink, join }

pub const shadow = "rgb(12 22 24 / 0.75)"
pub const white = "#fffaf0"
pub const gold = "#ffd166"
const red = "#ff5040"

pub fn paint_draft(pen: Pen, draft: Draft, rounds: Int) {
  match draft {
    :ready(route) => paint_loop(pen, route, rounds, white)
    :tangled(path, _) => paint_tangle(pen, path)
    :blank | :empty_line => return
  }
}

// The part of the line that the pointer has really drawn, while it doesn't yet enclose anything.
pub fn paint_trail(pen: Pen, trail: [Corner]) {
  join(pen, trail.map(place_of))
  ink_thread(pen, white)
  disc(pen, place_of(trail[0]), 0.16, white)
}

pub fn paint_loop(pen: Pen, route: Loop, rounds: Int, color: Str) {
  fill_stitches(pen, route.inside(rounds), "rgb(255 250 235 / 0.14)")
  trace_path(pen, route.path)
  ink_thread(pen, color)
  for i in 2..route.path.size by 3 {
    paint_chevron(pen, place_of(route.path[i - 1]), place_of(route.path[i]), color)
  }
}

// A loop that has been walked is left on the chart as a fine line of tacking.
pub fn paint_tacking(pen: Pen, route: Loop) {
  trace_path(pen, route.path)
  ink(pen, 0.045, "#f0dcae")
}

fn paint_tangle(pen: Pen, path: [Corner]) {
  trace_path(pen, path)
  ink_thread(pen, red)
  for knot in knots_in(path) {
    disc(pen, place_of(knot), 0.3, white)
    disc(pen, place_of(knot), 0.21, red)
  }
}

// They're filled as one shape, so that no seams show between them.
pub fn fill_stitches(pen: Pen, stitches: [Stitch], color: Str) {
  pen.begin_path()
  for stitch in stitches {
    corners = stitch.corners().map(place_of)
    pen.move_to(corners[0].x, corners[0].y)
    for corner in corners[1..] { pen.line_to(corner.x, corner.y) }
  }

  pen.fill_style = color
  pen.fill()
}

// Begins a path along a closed list of corners, with each of them rounded off.
fn trace_path(pen: Pen, path: [Corner]) {
  places = path[1..].map(place_of)
  start = place_of(path[0]).toward(places[0], 0.5)
  pen.begin_path()
  pen.move_to(start.x, start.y)
  for i, place in places {
    end = place.toward(places[(i + 1) % places.size], 0.5)
    pen.quadratic_curve_to(place.x, place.y, end.x, end.y)
  }
}

fn ink_thread(pen: Pen, color: Str) {
  ink(pen, 0.24, shadow)
  ink(pen, 0.13, color)
}

pub fn paint_chevron(pen: Pen, from: Point, to: Point, color: Str) {
  along = to - from
  across = along.quarter_turned() * 0.2
  (tail, notch, tip) = (from.toward(to, 0.22), from.toward(to, 0.38), from.toward(to, 0.8))
  join(pen, [tail + across, tip, tail - across, notch])
  pen.close_path()
  ink(pen, 0.08, shadow)
  pen.fill_style = color
  pen.fill()
}
