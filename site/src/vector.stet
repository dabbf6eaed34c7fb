import ./grid { Spot }

// A position or a velocity in the room, with y pointing down.
pub data Vector { x: F64 = 0.0, y: F64 = 0.0 }
pub Vector is vector

pub fn Vector.new(x: F64, y: F64) -> Vector { Vector { x, y } }

// A vector of length 1, turned clockwise from the right.
pub fn Vector.at_angle(radians: F64) -> Vector { Vector(radians.cos(), radians.sin()) }

pub fn Vector.dot(self, other: Vector) -> F64 { @x * other.x + @y * other.y }
pub fn Vector.cross(self, other: Vector) -> F64 { @x * other.y - @y * other.x }
pub fn Vector.length(self) -> F64 { @dot(self).sqrt() }

// The same direction at another length. A vector of zero has no direction, and stays zero.
pub fn Vector.with_length(self, length: F64) -> Vector {
  present = @length()
  if present == 0.0 { self } else { self * (length / present) }
}

// A quarter turn against the clock.
pub fn Vector.turned_left(self) -> Vector { Vector(@y, -@x) }

// The point that's this share of the way to `goal`.
pub fn Vector.toward(self, goal: Vector, share: F64) -> Vector { self + (goal - self) * share }

// How far along a line its nearest point is, from 0 to 1.
pub fn Vector.share_along(self, from: Vector, to: Vector) -> F64 {
  span = to - from
  ((self - from).dot(span) / max(span.dot(span), 1e-12)).clamp(0.0, 1.0)
}

pub fn Vector.of(spot: Spot) -> Vector { Vector(F64(spot.x), F64(spot.y)) / F64(grid.fineness) }

pub fn Vector.nearest_spot(self) -> Spot { Spot { x: on_grid(@x), y: on_grid(@y) } }

fn on_grid(units: F64) -> grid.Coordinate {
  (units * F64(grid.fineness) + 0.5).floor().to_int_clamped(low: -grid.reach, high: grid.reach)
}
