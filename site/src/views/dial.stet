import math { pi }

import ../plane { Point }

// Shows an arrow that has turned from straight up. Its trail spirals out, so a full turn can be
// seen.
pub view Dial(sixths: F64) {
  <svg class="dial" viewBox="-50 -50 100 100" aria-hidden="true">
    <circle r="48"/>
    for tick in 0..6 {
      <path class="tick" d="M0 -48 v9" transform="rotate({tick * 60})"/>
    }
    <path class="start" d="M0 0 V-38"/>
    <polyline points={trail(sixths)}/>
    <path
      class="arrow"
      d="M-3 10 V-20 H-10 L0 -42 L10 -20 H3 V10 Z"
      transform="rotate({sixths * 60.0})"
    />
  </svg>
}

fn trail(sixths: F64) -> Text {
  points = List.filled_by(41, i => {
    part = sixths * F64(i) / 40.0
    Point.at_angle(part * pi / 3.0 - pi / 2.0) * (23.0 + 2.0 * part.abs())
  })

  svg_points(points)
}

pub fn svg_points(points: [Point]) -> Text {
  points.map(point => "{point.x.to_fixed(2)},{point.y.to_fixed(2)}").join(" ")
}
