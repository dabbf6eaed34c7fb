// A second way to measure a fit. The game clips polygons, and this adds up horizontal slices. It
// has to stay separate from the game's, and share none of its code, so that each checks the other.
import /site/src/container { Rung }
import /site/src/vector { Vector }

// The percentage of the cat that's below the rim and between the walls, with no rounding. It's
// exact for a cat that crosses no wall, since each piece of a slice is then a trapezoid.
pub fn percent_inside(cat: [Vector], rungs: [Rung]) -> F64 {
  var cuts = cat.map(point => point.y) + rungs.map(rung => rung.y)
  cuts.sort_with((a, b) => a < b)
  var whole = 0.0, inside = 0.0
  for i in 1..cuts.size {
    (middle, height) = ((cuts[i - 1] + cuts[i]) / 2.0, cuts[i] - cuts[i - 1])
    for (from, to) in stretches_of_cat(cat, middle) {
      whole += (to - from) * height
      if walls_at(rungs, middle) is some((left, right)) {
        inside += max(min(to, right) - max(from, left), 0.0) * height
      }
    }
  }

  100.0 * inside / whole
}

// Where a horizontal line enters and leaves the cat, from left to right.
fn stretches_of_cat(cat: [Vector], y: F64) -> List<(F64, F64)> {
  var crossings = List<F64>()
  for i, from in cat {
    to = cat[(i + 1) % cat.size]
    if (from.y < y) != (to.y < y) {
      crossings.push(from.x + (to.x - from.x) * (y - from.y) / (to.y - from.y))
    }
  }

  crossings.sort_with((a, b) => a < b)
  List.filled_by(crossings.size / 2, i => (crossings[2 * i], crossings[2 * i + 1]))
}

// This is none above the rim and under the bottom.
fn walls_at(rungs: [Rung], y: F64) -> (F64, F64)? {
  for i in 1..rungs.size {
    (upper, lower) = (rungs[i - 1], rungs[i])
    if upper.y <= y < lower.y {
      between = upper + (lower - upper) * ((y - upper.y) / (lower.y - upper.y))
      return (between.left, between.right)
    }
  }

  none
}
