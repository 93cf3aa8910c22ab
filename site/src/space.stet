// Three dimensions. x and y are the chart's, and z points out of it toward the player.
import ./plane { Point }

pub data Vector { x: F64 = 0.0, y: F64 = 0.0, z: F64 = 0.0 }
pub Vector is vector

pub fn Vector.dot(self, other: Vector) -> F64 { @x * other.x + @y * other.y + @z * other.z }
pub fn Vector.length(self) -> F64 { @dot(self).sqrt() }
pub fn Vector.unit(self) -> Vector { self * (1.0 / max(@length(), 1e-9)) }
pub fn Vector.toward(self, other: Vector, part: F64) -> Vector { self + (other - self) * part }
pub fn Vector.flattened(self) -> Point { Point { x: @x, y: @y } }

pub fn Vector.cross(self, other: Vector) -> Vector {
  Vector {
    x: @y * other.z - @z * other.y,
    y: @z * other.x - @x * other.z,
    z: @x * other.y - @y * other.x,
  }
}

// The piece is spun about its middle as if on a turntable, and then tipped away from the player.
pub data Pose { spin: F64 = 0.0, tilt: F64 = 0.0 }

pub fn Pose.applied_to(self, place: Vector) -> Vector {
  x = place.x * @spin.cos() - place.y * @spin.sin()
  y = place.x * @spin.sin() + place.y * @spin.cos()
  Vector {
    x,
    y: y * @tilt.cos() - place.z * @tilt.sin(),
    z: y * @tilt.sin() + place.z * @tilt.cos(),
  }
}

// Goes gently from 0 to 1 as `time` goes from `start` to `end`.
pub fn eased(time: F64, start: F64, end: F64) -> F64 {
  part = ((time - start) / (end - start)).clamp(0.0, 1.0)
  part * part * (3.0 - 2.0 * part)
}
