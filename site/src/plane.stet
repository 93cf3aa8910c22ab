// Where things are on the flat chart. A groove is one unit long, and y points down.
import ./grid { Corner, Stitch, stitches_within }

const half_width = 0.8660254037844386  // This is half of the square root of 3.
const row_height = 1.5

pub data Point { x: F64 = 0.0, y: F64 = 0.0 }
pub Point is vector

pub fn Point.length(self) -> F64 { @x.hypot(@y) }
pub fn Point.dot(self, other: Point) -> F64 { @x * other.x + @y * other.y }
pub fn Point.cross(self, other: Point) -> F64 { @x * other.y - @y * other.x }
pub fn Point.angle(self) -> F64 { @y.atan2(@x) }
pub fn Point.at_angle(angle: F64) -> Point { Point { x: angle.cos(), y: angle.sin() } }
pub fn Point.quarter_turned(self) -> Point { Point { x: -@y, y: @x } }
pub fn Point.toward(self, other: Point, part: F64) -> Point { self + (other - self) * part }

pub fn middle_of(stitch: Stitch) -> Point {
  Point { x: F64(stitch.x) * half_width, y: F64(stitch.y) * row_height }
}

pub fn place_of(corner: Corner) -> Point {
  rise = if corner.leads_up() { 1.0 } else { 0.5 }
  Point { x: F64(corner.x) * half_width, y: F64(corner.y) * row_height - rise }
}

// How a piece is fitted into the middle of a picture, with room for its border.
pub data Frame { width: F64, height: F64, rounds: Int }

// How many pixels long a groove is.
pub fn Frame.scale(self) -> F64 {
  rounds = F64(@rounds + 1)
  min(@width / (4.0 * half_width * rounds + 2.4), @height / (2.0 * row_height * rounds + 3.0))
}

pub fn Frame.side(self) -> F64 { min(@width, @height) }
pub fn Frame.middle(self) -> Point { Point { x: @width / 2.0, y: @height / 2.0 } }
pub fn Frame.to_pixel(self, point: Point) -> Point { point * @scale() + @middle() }
pub fn Frame.to_chart(self, pixel: Point) -> Point { (pixel - @middle()) * (1.0 / @scale()) }

// Pulls a point that's beyond the last round in to the groove that runs round it.
pub fn Point.kept_within(self, rounds: Int) -> Point {
  reach = max(@y.abs(), half_width * @x.abs() + @y.abs() / 2.0)
  limit = (F64(rounds) + 0.5) * row_height
  if reach <= limit { self } else { self * (limit / reach) }
}

// The stitch that the point is on, unless that's in the border or off the fabric.
pub fn stitch_at(point: Point, rounds: Int) -> Stitch? {
  claim if result is some(found) { found.round() <= rounds }

  stitch = try stitches_within(rounds + 1).min_by(it => (middle_of(it) - point).length())
  if stitch.round() <= rounds { stitch } else { none }
}
