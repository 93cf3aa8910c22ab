// The flat, fuzzy chart. It's drawn from the pattern alone, so it can't give a hidden stitch away.
import browser
import math { tau }
import random

import ../grid { Stitch, stitches_within }
import ../patterns { Pattern }
import ../plane { Frame, Point, middle_of, place_of }
import ./pen { Pen, disc, enter, ink, join, spare_pen }
import ./petals { petal_picture, place_petal }
import ./yarns { Yarn, yarn_of_round }

const fibers_per_stitch = 70

pub fn chart_picture(pattern: Pattern, frame: Frame) -> HTMLCanvasElement {
  pen = spare_pen(frame.width, frame.height)
  stitches = stitches_within(pattern.rounds + 1)
  yarns = List.filled_by(pattern.rounds + 2, round => yarn_of_round(pattern, round))
  petals = yarns.map(yarn => petal_picture(yarn, 1.0))
  var rng = random.new(Int(pattern))

  enter(pen, frame)
  for stitch in stitches { paint_backing(pen, stitch, yarns[stitch.round()]) }
  for stitch in stitches {
    paint_blur(pen, frame, stitch, petals[stitch.round()], edit rng)
  }

  enter(pen, frame)
  for stitch in stitches {
    paint_fuzz(pen, middle_of(stitch), yarns[stitch.round()], edit rng)
  }

  pen.canvas
}

fn paint_backing(pen: Pen, stitch: Stitch, yarn: Yarn) {
  join(pen, stitch.corners().map(place_of))
  pen.close_path()
  pen.fill_style = yarn.color(light: 0.42)
  pen.fill()
  ink(pen, 0.1, yarn.color(light: 0.42))
}

// Flowers of seven, five and six petals lie faintly on one another, so the stitch might be any of
// them.
fn paint_blur(
  pen: Pen,
  frame: Frame,
  stitch: Stitch,
  petal: HTMLCanvasElement,
  edit rng: random.Rng,
) {
  middle = frame.to_pixel(middle_of(stitch))
  radius = frame.scale() * 0.82
  for (count, opacity) in [(7, 1.0), (5, 0.5), (6, 0.35)] {
    pen.global_alpha = opacity
    (start, width) = (rng.float() * tau, tau / F64(count))
    for i in 0..count {
      along = Point.at_angle(start + F64(i) * width) * radius
      place_petal(pen, petal, middle, middle + along, along.quarter_turned() * width)
    }
  }

  pen.global_alpha = 1.0
}

fn paint_fuzz(pen: Pen, middle: Point, yarn: Yarn, edit rng: random.Rng) {
  haze = pen.create_radial_gradient(middle.x, middle.y, 0, middle.x, middle.y, 0.98)
  haze.add_color_stop(0.0, yarn.color(light: 0.35, opacity: 0.9))
  haze.add_color_stop(0.2, yarn.color(light: 0.9, opacity: 0.45))
  haze.add_color_stop(0.55, yarn.color(light: 1.12, opacity: 0.5))
  haze.add_color_stop(1.0, yarn.color(opacity: 0.0))
  pen.fill_style = haze
  pen.fill_rect(middle.x - 1.0, middle.y - 1.0, 2, 2)

  pen.begin_path()
  for _ in 0..fibers_per_stitch {
    angle = rng.float() * tau
    root = middle + Point.at_angle(angle) * (0.25 + 0.55 * rng.float())
    bend = root + Point.at_angle(angle + rng.normal()) * 0.2
    tip = bend + Point.at_angle(angle + 1.5 * rng.normal()) * 0.2
    pen.move_to(root.x, root.y)
    pen.quadratic_curve_to(bend.x, bend.y, tip.x, tip.y)
  }

  ink(pen, 0.014, yarn.color(light: 1.25, opacity: 0.4))
}
