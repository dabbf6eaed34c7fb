// Measurements of closed shapes, whose corners go clockwise on the screen.
import ./vector { Vector }

pub fn area(corners: [Vector]) -> F64 {
  var total = 0.0
  for i, corner in corners { total += corner.cross(corners[(i + 1) % corners.size]) }

  total / 2.0
}

pub fn average(points: [Vector]) -> Vector {
  var total = Vector {}
  for point in points { total += point }

  total / F64(points.size)
}

// The center of the shape's area. Unlike the average, it isn't drawn to where corners are crowded.
pub fn centroid(corners: [Vector]) -> Vector {
  var total = Vector {}
  for i, corner in corners {
    next = corners[(i + 1) % corners.size]
    total += (corner + next) * corner.cross(next)
  }

  total / (6.0 * area(corners))
}

expect centroid([Vector {}, Vector(1.0, 0.0), Vector(6.0, 0.0), Vector(0.0, 3.0)])
  == Vector(2.0, 1.0)

// The top left and the bottom right of the box around the points.
pub fn bounds(points: [Vector]) -> (Vector, Vector) {
  var low = points[0], high = points[0]
  for point in points {
    low = Vector(min(low.x, point.x), min(low.y, point.y))
    high = Vector(max(high.x, point.x), max(high.y, point.y))
  }

  (low, high)
}

// How far a point is from the nearest corner.
pub fn room_at(corners: [Vector], point: Vector) -> F64 {
  var least = F64.infinity()
  for corner in corners { least = min(least, (corner - point).dot(corner - point)) }

  least.sqrt()
}

// Where a ray from `start` first meets the shape's edge, or `start` if it never does.
pub fn exit(corners: [Vector], start: Vector, way: Vector) -> Vector {
  var nearest = F64.infinity()
  for i, corner in corners {
    edge = corners[(i + 1) % corners.size] - corner
    along_edge = (corner - start).cross(way) / way.cross(edge)
    along_ray = (corner - start).cross(edge) / way.cross(edge)
    if -1e-9 <= along_edge <= 1.0 + 1e-9 and along_ray >= 0.0 { nearest = min(nearest, along_ray) }
  }

  if nearest.is_finite() { start + way * nearest } else { start }
}

// The part of a shape that's inside a convex window, by Sutherland and Hodgman's method. If that's
// in several pieces, they're joined by slivers that have no area.
pub fn clipped(corners: [Vector], window: [Vector]) -> List<Vector> {
  var kept: List<Vector> = corners
  for i, from in window { kept = cut(kept, from, window[(i + 1) % window.size]) }

  kept
}

// Keeps what's on the right hand of someone who walks from `from` to `to`.
fn cut(corners: [Vector], from: Vector, to: Vector) -> List<Vector> {
  var kept = List<Vector>()
  for i, corner in corners {
    next = corners[(i + 1) % corners.size]
    (depth, next_depth) = ((to - from).cross(corner - from), (to - from).cross(next - from))
    if depth >= 0.0 { kept.push(corner) }
    if (depth >= 0.0) != (next_depth >= 0.0) {
      kept.push(corner + (next - corner) * (depth / (depth - next_depth)))
    }
  }

  kept
}
