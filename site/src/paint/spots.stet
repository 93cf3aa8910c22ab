// What's painted over the relaxed piece, to pick out its cups and ruffles.
import browser
import math { tau }

import ../plane { Frame, Point }
import ../spotting { Circle, Spot }
import ./pen { Pen, disc, ink, join }
import ./threads { shadow, white }
import ./yarns { Yarn }

// This grows from the middle of a disc of radius 10, and is slim enough for eight to stand apart.
const petal = "M0.8 0 C3 -0.4 5 -1.9 6.9 -1.9 C9.5 -1.9 9.5 1.9 6.9 1.9 C5 1.9 3 0.4 0.8 0"

// The dark edge sets a line off from pale yarn, and the white core from dark.
fn ink_line(pen: Pen, frame: Frame) {
  ink(pen, 0.014 * frame.side(), shadow)
  ink(pen, 0.006 * frame.side(), white)
}

// The outline has a line that leads to the spot's close-up.
pub fn paint_outline(pen: Pen, frame: Frame, spot: Spot, close_up: Circle) {
  join(pen, spot.outline.map(point => point + frame.middle()))
  pen.close_path()
  start = spot.edge_toward(close_up.middle) + frame.middle()
  end = close_up.middle + frame.middle()
  pen.move_to(start.x, start.y)
  pen.line_to(end.x, end.y)
  ink_line(pen, frame)
}

// The stitch laid flat, with its petals spread out to be counted.
pub fn paint_close_up(pen: Pen, frame: Frame, place: Circle, petals: Int, yarn: Yarn) {
  middle = place.middle + frame.middle()
  pen.save()
  pen.translate(middle.x, middle.y)
  pen.scale(place.radius / 10.0, place.radius / 10.0)
  disc(pen, Point {}, 10.6, shadow)
  disc(pen, Point {}, 10.0, white)
  pen.fill_style = yarn.color(light: 0.9)
  for i in 0..petals {
    pen.save()
    pen.rotate(tau * F64(i) / F64(petals))
    pen.scale(1.0, (8.0 / F64(petals)).sqrt())
    pen.fill(Path2D(petal))
    pen.restore()
  }

  disc(pen, Point {}, 1.5, yarn.color(light: 0.55))
  pen.restore()
}
