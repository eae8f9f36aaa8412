// A position in the plane, with y pointing down. Angles are in radians, clockwise from the right.
pub data Point { x: F64 = 0.0, y: F64 = 0.0 }
pub Point is vector

pub fn polar(radius: F64, angle: F64) -> Point {
  Point { x: radius * angle.cos(), y: radius * angle.sin() }
}

pub fn Point.length(self) -> F64 { (@x * @x + @y * @y).sqrt() }
pub fn Point.dot(self, other: Point) -> F64 { @x * other.x + @y * other.y }
pub fn Point.angle(self) -> F64 { @y.atan2(@x) }

pub fn Point.rotated(self, angle: F64) -> Point {
  (cos, sin) = (angle.cos(), angle.sin())
  Point { x: @x * cos - @y * sin, y: @x * sin + @y * cos }
}

pub fn Point.toward(self, other: Point, share: F64) -> Point { self + (other - self) * share }

pub fn mix(from: F64, to: F64, share: F64) -> F64 { from + (to - from) * share }
