// A position or a velocity in a plane, with y pointing down.
pub data Vector { x: F64 = 0.0, y: F64 = 0.0 }
pub Vector is vector

pub fn Vector.new(x: F64, y: F64) -> Vector { Vector { x, y } }

pub fn Vector.length(self) -> F64 { (@x * @x + @y * @y).sqrt() }

pub fn Vector.limited_to(self, length: F64) -> Vector {
  if @length() <= length { self } else { self * (length / @length()) }
}

pub fn Vector.rounded(self) -> Vector { Vector(@x.round(), @y.round()) }

pub fn Vector.dot(self, other: Vector) -> F64 { @x * other.x + @y * other.y }

// Positive if `other` points clockwise from this.
pub fn Vector.cross(self, other: Vector) -> F64 { @x * other.y - @y * other.x }

// Angles are in radians, clockwise from the x axis.
pub fn Vector.polar(length: F64, angle: F64) -> Vector { Vector(angle.cos(), angle.sin()) * length }
pub fn Vector.angle(self) -> F64 { @y.atan2(@x) }

pub fn Vector.rotated(self, angle: F64) -> Vector {
  self * angle.cos() + @quarter_turned() * angle.sin()
}

pub fn Vector.quarter_turned(self) -> Vector { Vector(-@y, @x) }
