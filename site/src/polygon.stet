// Areas of closed shapes, whose corners go clockwise on the screen.
import ./vector { Vector }

pub fn area(corners: [Vector]) -> F64 {
  var total = 0.0
  for i, corner in corners { total += corner.cross(corners[(i + 1) % corners.size]) }

  total / 2.0
}

pub fn average(points: [Vector]) -> Vector {
  var total = Vector {}
  for point in points { total += point }

  total / F64(points.size)
}

// The part of a shape that's inside a convex window, by Sutherland and Hodgman's method. If that's
// in several pieces, they're joined by slivers that have no area.
pub fn clipped(corners: [Vector], window: [Vector]) -> List<Vector> {
  var kept: List<Vector> = corners
  for i, from in window { kept = cut(kept, from, window[(i + 1) % window.size]) }

  kept
}

// Keeps what's on the right hand of someone who walks from `from` to `to`.
fn cut(corners: [Vector], from: Vector, to: Vector) -> List<Vector> {
  var kept = List<Vector>()
  for i, corner in corners {
    next = corners[(i + 1) % corners.size]
    (depth, next_depth) = ((to - from).cross(corner - from), (to - from).cross(next - from))
    if depth >= 0.0 { kept.push(corner) }
    if (depth >= 0.0) != (next_depth >= 0.0) {
      kept.push(corner + (next - corner) * (depth / (depth - next_depth)))
    }
  }

  kept
}
