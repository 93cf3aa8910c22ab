// Every stitch is a flower of puffed petals, and each petal is a copy of one small picture.
import browser

import ../plane { Point }
import ./pen { Pen, ink, spare_pen }
import ./yarns { Yarn }

const petal_pixels = 72.0

// How far each strand bows to the side. The outer ones come first, so that the middle lies on top.
const strand_bows = [-0.44, 0.44, -0.23, 0.23, 0.0]

// The petal grows from (0, 0) to (1, 0), and the picture is the square of side 1.2 about it.
pub fn petal_picture(yarn: Yarn, light: F64) -> HTMLCanvasElement {
  pen = spare_pen(petal_pixels, petal_pixels)
  pen.scale(petal_pixels / 1.2, petal_pixels / 1.2)
  pen.translate(0.1, 0.6)
  pen.line_cap = :round
  for bow in strand_bows {
    paint_strand(pen, bow, yarn, light * (1.0 - 0.22 * bow.abs()))
  }

  pen.canvas
}

fn paint_strand(pen: Pen, bow: F64, yarn: Yarn, light: F64) {
  pen.begin_path()
  pen.move_to(0.14, bow * 0.06)
  pen.bezier_curve_to(0.5, bow * 0.5, 1.0, bow, 0.97, bow * 0.1)
  ink(pen, 0.19, yarn.color(light: light * 0.6))
  ink(pen, 0.135, yarn.color(light: light * 0.93))
  ink(pen, 0.07, yarn.color(light: light * 1.05))

  // Short glints along the strand suggest the twist of its plies.
  pen.set_line_dash([0.05, 0.09])
  pen.line_dash_offset = bow
  ink(pen, 0.035, yarn.color(light: light * 1.2, opacity: 0.7))
  pen.set_line_dash([0.0; 0])
}

// Draws the petal from a stitch's middle to `tip`, as wide as `across` is long. All are in pixels.
pub fn place_petal(pen: Pen, picture: HTMLCanvasElement, middle: Point, tip: Point, across: Point) {
  along = tip - middle
  pen.set_transform(along.x, along.y, across.x, across.y, middle.x, middle.y)
  pen.draw_image(picture, -0.1, -0.6, 1.2, 1.2)
}
