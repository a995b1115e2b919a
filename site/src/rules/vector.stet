// A point or a direction in the plane. As on the screen, y points down and angles run clockwise.
pub data Vector { x: F64 = 0.0, y: F64 = 0.0 }
pub Vector is vector

pub fn Vector.polar(length: F64, degrees: F64) -> Vector {
  Vector { x: degrees.to_radians().cos(), y: degrees.to_radians().sin() } * length
}

pub fn Vector.dot(self, other: Vector) -> F64 { @x * other.x + @y * other.y }
pub fn Vector.length(self) -> F64 { @dot(self).sqrt() }
pub fn Vector.degrees(self) -> F64 { @y.atan2(@x).to_degrees() }

// The point that's this share of the way to `other`.
pub fn Vector.toward(self, other: Vector, share: F64) -> Vector { self + (other - self) * share }
