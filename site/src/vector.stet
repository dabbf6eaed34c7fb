import ./grid { Spot }

// A place or a velocity in the room, with y pointing down.
pub data Vector { x: F64 = 0.0, y: F64 = 0.0 }
pub Vector is vector

pub fn Vector.new(x: F64, y: F64) -> Vector { Vector { x, y } }

// A vector of length 1, turned clockwise from the right.
pub fn Vector.at_angle(radians: F64) -> Vector { Vector(radians.cos(), radians.sin()) }

pub fn Vector.dot(self, other: Vector) -> F64 { @x * other.x + @y * other.y }
pub fn Vector.cross(self, other: Vector) -> F64 { @x * other.y - @y * other.x }
pub fn Vector.length(self) -> F64 { @dot(self).sqrt() }

pub fn Vector.of(spot: Spot) -> Vector { Vector(F64(spot.x), F64(spot.y)) / F64(grid.fineness) }

pub fn Vector.nearest_spot(self) -> Spot { Spot { x: on_grid(@x), y: on_grid(@y) } }

fn on_grid(units: F64) -> grid.Coordinate {
  (units * F64(grid.fineness) + 0.5).floor().to_int_clamped(low: -grid.reach, high: grid.reach)
}
