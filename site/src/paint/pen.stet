// Small conveniences for drawing on a canvas.
import browser
import math { tau }

import ../plane { Frame, Point }
import ./canvases { pen_on }

pub type Pen = CanvasRenderingContext2D

// A pen on a new canvas that isn't shown, for a picture that's drawn once and copied often.
pub fn spare_pen(width: F64, height: F64) -> Pen {
  canvas = document.create_element("canvas")
  canvas.width = width
  canvas.height = height
  pen_on(canvas) else panic("a new canvas has no 2D context")
}

// Makes the pen draw in the chart's units.
pub fn enter(pen: Pen, frame: Frame) {
  pen.set_transform(frame.scale(), 0, 0, frame.scale(), frame.middle().x, frame.middle().y)
  pen.line_cap = :round
  pen.line_join = :round
}

pub fn disc(pen: Pen, middle: Point, radius: F64, color: Str) {
  pen.begin_path()
  pen.arc(middle.x, middle.y, radius, 0, tau)
  pen.fill_style = color
  pen.fill()
}

// Strokes the current path.
pub fn ink(pen: Pen, width: F64, color: Str) {
  pen.line_width = width
  pen.stroke_style = color
  pen.stroke()
}

// Begins a path that goes straight from each point to the next.
pub fn join(pen: Pen, points: [Point]) {
  pen.begin_path()
  for point in points { pen.line_to(point.x, point.y) }
}
