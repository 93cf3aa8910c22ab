// What's painted over the relaxed piece, to pick out its cups and ruffles.
import browser

import ../plane { Frame }
import ../spotting { Spot }
import ./pen { Pen, ink, join }
import ./threads { shadow, white }

// The dark edge sets a line off from pale yarn, and the white core from dark.
fn ink_line(pen: Pen, frame: Frame) {
  ink(pen, 0.014 * frame.side(), shadow)
  ink(pen, 0.006 * frame.side(), white)
}

pub fn paint_outline(pen: Pen, frame: Frame, spot: Spot) {
  join(pen, spot.outline.map(point => point + frame.middle()))
  pen.close_path()
  ink_line(pen, frame)
}
