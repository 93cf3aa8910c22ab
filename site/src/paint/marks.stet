import browser

import ../grid { Stitch }
import ../patterns { Kind }
import ../plane { Point, middle_of, place_of }
import ../survey { Mark }
import ./pen { Pen, disc, ink, join }
import ./threads { fill_stitches, shadow, white }
import ./yarns { yarn_of_kind }

const darkest = 84

// A stitch sinks back toward the color of the border as it grows unlikely. One that's ruled out or
// crossed off drops much further, so that it can't be taken for one that's only unlikely.
pub fn paint_doubts(pen: Pen, doubts: Map<Stitch, F64>, marks: Map<Stitch, Mark>) {
  var by_darkness = Map<Int, List<Stitch>>()
  for stitch, doubt in doubts {
    if marks.get(stitch) == Mark.cross { continue }
    percent = if doubt == 1.0 { darkest } else { (48.0 * doubt * doubt).to_int_clamped() }
    by_darkness.get_or_insert(percent, []).push(stitch)
  }

  by_darkness.get_or_insert(darkest, [])
    .extend(marks.keys().filter(it => marks.get(it) == Mark.cross))
  for percent, stitches in by_darkness {
    fill_stitches(pen, stitches, "rgb(24 46 50 / {percent}%)")
  }
}

pub fn paint_marks(pen: Pen, marks: Map<Stitch, Mark>) {
  for stitch, mark in marks {
    match mark {
      :pin(kind) => paint_pin_head(pen, middle_of(stitch), 0.52, kind)
      :cross => paint_cross(pen, middle_of(stitch))
    }
  }
}

pub fn paint_cursor(pen: Pen, stitch: Stitch) {
  join(pen, stitch.corners().map(corner => middle_of(stitch).toward(place_of(corner), 0.78)))
  pen.close_path()
  ink(pen, 0.18, shadow)
  ink(pen, 0.09, "#7ff3ff")
}

fn paint_cross(pen: Pen, middle: Point) {
  for reach in [Point { x: 0.26, y: 0.26 }, Point { x: 0.26, y: -0.26 }] {
    join(pen, [middle - reach, middle + reach])
    ink(pen, 0.11, white)
  }
}

pub fn paint_pin_head(pen: Pen, middle: Point, radius: F64, kind: Kind) {
  pen.save()
  pen.translate(middle.x, middle.y)
  pen.scale(radius / 10.0, radius / 10.0)
  disc(pen, Point { x: 1.0, y: 2.0 }, 11.5, "rgb(0 0 0 / 0.4)")
  disc(pen, Point {}, 11.5, white)
  disc(pen, Point {}, 10.0, yarn_of_kind(kind).color(light: 0.9))
  pen.line_width = 2
  pen.stroke_style = white
  pen.stroke(Path2D(kind.symbol))
  pen.restore()
}
