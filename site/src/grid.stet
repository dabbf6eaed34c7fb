// Exact geometry on a fine grid of whole numbers. The rules about the cat's body are decided here,
// where nothing is rounded.
import json { Json }

// How many steps of the grid make one unit of the room, which is about a pixel.
pub const fineness = 1024

// The room's lengths and areas on the grid, for claims that mustn't rely on the code's constants.
pub spec fn units(count: Int) -> Int { count * 1024 }
pub spec fn square_units(count: Int) -> Int { units(count) * units(1) }

claim fineness == units(1)

pub const reach = 4096 * fineness

pub type Coordinate = Int where -reach <= it <= reach
pub data Spot { x: Coordinate, y: Coordinate }
pub Spot is Json

pub data Line { from: Spot, to: Spot }

type Offset = Int where -2 * reach <= it <= 2 * reach
data Direction { x: Offset, y: Offset }

// A line that moves from `before` to `after` only covers weighted averages of those four ends, and
// a wall is the weighted averages of its two. This says that the two have no point in common.
pub spec fn never_meets(before: Line, after: Line, wall: Line) -> Bool {
  every weights: Weights { not is_meeting(before, after, wall, weights) }
}

data Weights { a: Size, b: Size, c: Size, d: Size, p: Size, q: Size }

spec fn is_meeting(before: Line, after: Line, wall: Line, weights: Weights) -> Bool {
  Weights { a, b, c, d, p, q } = weights
  x = a * before.from.x + b * before.to.x + c * after.from.x + d * after.to.x
  y = a * before.from.y + b * before.to.y + c * after.from.y + d * after.to.y
  a + b + c + d == p + q
    and p + q > 0
    and x == p * wall.from.x + q * wall.to.x
    and y == p * wall.from.y + q * wall.to.y
}

fn Direction.along(self, spot: Spot) -> Int { @x * spot.x + @y * spot.y }
fn Direction.lowest(self, line: Line) -> Int { min(@along(line.from), @along(line.to)) }
fn Direction.highest(self, line: Line) -> Int { max(@along(line.from), @along(line.to)) }

fn Line.normal(self) -> Direction { Direction { x: @to.y - @from.y, y: @from.x - @to.x } }

// Whether the moving line stays wholly to one side of the wall, as measured in this direction.
fn Direction.separates(self, before: Line, after: Line, wall: Line) -> Bool {
  claim if result { never_meets(before, after, wall) }

  if not @shows_gap(before, after, wall) { return false }
  prove every weights: Weights { not is_meeting(before, after, wall, weights) } by {
    gap_rules_out_meeting(self, before, after, wall, weights)
  }

  true
}

fn Direction.shows_gap(self, before: Line, after: Line, wall: Line) -> Bool {
  min(@lowest(before), @lowest(after)) > @highest(wall)
    or max(@highest(before), @highest(after)) < @lowest(wall)
}

// In any direction, an average lies between the lowest and the highest of what it averages.
proof fn gap_rules_out_meeting(
  way: Direction,
  before: Line,
  after: Line,
  wall: Line,
  weights: Weights,
) {
  require way.shows_gap(before, after, wall)
  claim not is_meeting(before, after, wall, weights)

  Weights { a, b, c, d, p, q } = weights
  spec low = min(way.lowest(before), way.lowest(after))
  spec high = max(way.highest(before), way.highest(after))
  average_is_between(way, before, a, b, low, high)
  average_is_between(way, after, c, d, low, high)
  average_is_between(way, wall, p, q, way.lowest(wall), way.highest(wall))
  if a + b + c + d == p + q and p + q > 0 {
    if low > way.highest(wall) {
      prove (a + b) * low + (c + d) * low > (p + q) * way.highest(wall)
    } else {
      prove (a + b) * high + (c + d) * high < (p + q) * way.lowest(wall)
    }
  }
}

proof fn average_is_between(way: Direction, line: Line, a: Size, b: Size, low: Int, high: Int) {
  require low <= way.lowest(line), way.highest(line) <= high

  spec x = a * line.from.x + b * line.to.x
  spec y = a * line.from.y + b * line.to.y
  claim (a + b) * low <= way.x * x + way.y * y <= (a + b) * high
}

// Whether a line can move from `before` to `after` without touching the wall on the way. It may
// refuse a long move that only just misses.
pub fn is_clear(before: Line, after: Line, wall: Line) -> Bool {
  claim if result { never_meets(before, after, wall) }

  Direction { x: 1, y: 0 }.separates(before, after, wall)
    or Direction { x: 0, y: 1 }.separates(before, after, wall)
    or wall.normal().separates(before, after, wall)
    or before.normal().separates(before, after, wall)
}
