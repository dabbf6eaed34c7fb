import ./grid { Line }
import ./polygon
import ./vector { Vector }

pub const thickness = 6.0

// How far the cat's skin stays from a wall's center line. Its fur fills the rest of the gap.
pub const clearance = 6.0

// One straight piece of a container, of the furniture or of the room. It throws a cat back with
// `springiness` times the speed that it came at.
pub data Wall { from: Vector, to: Vector, springiness: F64 = 0.0 }

// The walls that join each corner to the next.
pub fn along(corners: [Vector], springiness: F64 = 0.0) -> List<Wall> {
  List.filled_by(corners.size - 1, i => Wall { from: corners[i], to: corners[i + 1], springiness })
}

pub fn Wall.line(self) -> Line { Line { from: @from.nearest_spot(), to: @to.nearest_spot() } }

// The claims about walls rely on this conversion, so they wouldn't notice a slip in it.
expect Wall { from: Vector(1.0, -1500.0), to: Vector(903.0004, 0.0006) }.line()
  == Line { from: grid.Spot { x: 1024, y: -1_536_000 }, to: grid.Spot { x: 924_672, y: 1 } }

// The way to a point from the nearest part of the wall.
pub fn Wall.offset_to(self, point: Vector) -> Vector {
  point - @from.toward(@to, point.share_along(@from, @to))
}

// Whether two lines that don't cross come closer than `distance`.
pub fn Wall.is_near(self, other: Wall, distance: F64) -> Bool {
  gaps = [
    @offset_to(other.from),
    @offset_to(other.to),
    other.offset_to(@from),
    other.offset_to(@to),
  ]
  gaps.any(gap => gap.length() < distance)
}

// A cat bounces off a wall's face, but only squashes past a corner that it clips.
pub fn Wall.as_met_from(self, middle: Vector) -> Wall {
  if 0.0 < middle.share_along(@from, @to) < 1.0 { self } else { Wall { ..self, springiness: 0.0 } }
}

// The walls that may be within `distance` of some point.
pub fn near(walls: [Wall], points: [Vector], distance: F64) -> List<Wall> {
  (low, high) = polygon.bounds(points)
  walls.filter(wall => wall.overlaps(low - distance, high + distance))
}

// Whether the box around the wall overlaps the box that has these corners.
pub fn Wall.overlaps(self, low: Vector, high: Vector) -> Bool {
  (@from.x >= low.x or @to.x >= low.x)
    and (@from.x <= high.x or @to.x <= high.x)
    and (@from.y >= low.y or @to.y >= low.y)
    and (@from.y <= high.y or @to.y <= high.y)
}
