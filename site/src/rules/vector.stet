// A place or a velocity. The planet is at the origin, and y points down the screen.
pub data Vector { x: F64 = 0.0, y: F64 = 0.0 }
pub Vector is vector

// Angles are in radians, and grow clockwise on the screen, which is the way that beads circle.
pub fn polar(angle: F64, length: F64) -> Vector {
  Vector { x: angle.cos() * length, y: angle.sin() * length }
}

pub fn Vector.dot(self, other: Vector) -> F64 { @x * other.x + @y * other.y }
pub fn Vector.cross(self, other: Vector) -> F64 { @x * other.y - @y * other.x }
pub fn Vector.length(self) -> F64 { @dot(self).sqrt() }
pub fn Vector.distance_to(self, other: Vector) -> F64 { (other - self).length() }
pub fn Vector.angle(self) -> F64 { @y.atan2(@x) }

// How far clockwise `other` is round the planet, from -pi to pi.
pub fn Vector.angle_to(self, other: Vector) -> F64 { @cross(other).atan2(@dot(other)) }

// Zero has no direction, so it stays zero.
pub fn Vector.with_length(self, length: F64) -> Vector {
  if @length() == 0.0 { self } else { self / @length() * length }
}

pub fn Vector.limited_to(self, length: F64) -> Vector {
  if @length() > length { @with_length(length) } else { self }
}
