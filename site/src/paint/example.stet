// Before anything has been drawn, the beetle waits beside a dotted line that shows what to do.
import browser

import ../plane { Point }
import ./beetle { paint_waiting_beetle }
import ./pen { Pen, ink, join }
import ./threads { paint_chevron, shadow, white }

const middle = Point { x: -0.87, y: -0.5 }

pub fn paint_example(pen: Pen) {
  join(pen, List.filled_by(58, i => on_example(F64(i) * 5.0 - 52.0)))
  pen.set_line_dash([0.01, 0.26])
  ink(pen, 0.2, shadow)
  ink(pen, 0.13, white)
  pen.set_line_dash([0.0; 0])
  paint_chevron(pen, on_example(228.0), on_example(257.0), white)
  paint_waiting_beetle(pen, on_example(-68.0), 0.4)
}

fn on_example(degrees: F64) -> Point { middle + Point.at_angle(degrees.to_radians()) * 1.75 }
