// The cat's outline, and the rules that it keeps. The physics only proposes moves, and this file
// decides whether they're made.
import math { tau }
import ./grid { Line, Spot, fineness, is_clear, never_meets, square_units, units }
import ./vector { Vector }

pub const point_count = 56

// These two are in the room's units.
pub const area = 12_000
pub const longest_link = 24

const grid_area = area * fineness * fineness
const grid_longest_link = longest_link * fineness

// A closed ring of points, each of which is linked to the next. The claims spell out their limits,
// so that loosening a constant above breaks a proof.
pub type Body { pub readonly ring: List<Spot> }
  claim @ring.size == point_count
  // It never tears.
  claim every i in 0..point_count { squared_length(edge(@ring, i)) <= units(24) * units(24) }
  // It never pinches in two or folds through itself: only edges that share a point may meet.
  claim every i in 0..point_count {
    every j in 0..i {
      j + 1 == i
        or (i + 1) % point_count == j
        or never_meets(edge(@ring, i), edge(@ring, i), edge(@ring, j))
    }
  }
  // Its area is 12,000, to within 1%.
  claim 2 * square_units(11_880) <= shoelace(@ring) <= 2 * square_units(12_120)

// The claims have their own definitions, so that they share no helper with the code that they
// check.
spec fn edge(ring: [Spot], i: Int) -> Line {
  require 0 <= i < ring.size

  Line { from: ring[i], to: ring[(i + 1) % ring.size] }
}

spec fn squared_length(line: Line) -> Int {
  (line.to.x - line.from.x) * (line.to.x - line.from.x)
    + (line.to.y - line.from.y) * (line.to.y - line.from.y)
}

spec fn shoelace(ring: [Spot]) -> Int {
  range_list(0, ring.size).sum(i => if 0 <= i < ring.size { cross(edge(ring, i)) } else { 0 })
}

spec fn cross(line: Line) -> Int { line.from.x * line.to.y - line.from.y * line.to.x }

fn link(ring: [Spot], i: Int) -> Line {
  require 0 <= i < ring.size
  claim result == edge(ring, i)

  Line { from: ring[i], to: ring[if i + 1 == ring.size { 0 } else { i + 1 }] }
}

fn are_neighbors(later: Size, earlier: Size) -> Bool {
  later - earlier == 1 or later - earlier == point_count - 1
}

fn is_short(line: Line) -> Bool {
  (across, down) = (line.to.x - line.from.x, line.to.y - line.from.y)
  across * across + down * down <= grid_longest_link * grid_longest_link
}

fn twice_area(ring: [Spot]) -> Int {
  require ring.size == point_count
  claim result == shoelace(ring)

  var total = 0
  for i in 0..point_count {
    Line { from, to } = link(ring, i)
    total += from.x * to.y - from.y * to.x
  }

  total
}

fn is_untangled(ring: [Spot]) -> Bool {
  require ring.size == point_count

  for i in 0..point_count {
    line = link(ring, i)
    for j in 0..i {
      if not are_neighbors(i, j) and not is_clear(line, line, link(ring, j)) { return false }
    }
  }

  true
}

// Returns none unless the ring makes a whole cat.
pub fn Body.of(take ring: List<Spot>) -> Body? {
  claim if result is some(body) { body.ring == old ring }

  if ring.size != point_count { return none }
  for i in 0..point_count {
    if not is_short(link(ring, i)) { return none }
  }

  if 100 * (twice_area(ring) - 2 * grid_area).abs() > 2 * grid_area { return none }
  if not is_untangled(ring) { return none }
  Body { ring }
}

// An oval cat that's sitting with its lowest point at `seat`.
pub fn Body.sitting(seat: Vector) -> Body {
  half_height = 56.0
  half_width = 2.0 * F64(area) / tau / half_height
  ring = List.filled_by(point_count, i => {
    way = Vector.at_angle(tau * F64(i) / F64(point_count))
    (seat + Vector(way.x * half_width, (way.y - 1.0) * half_height)).nearest_spot()
  })

  Body.of(ring) else panic("an oval is a whole cat")
}

// Either the cat hasn't moved, or no part of its skin has touched the wall on the way.
pub spec fn stays_clear(before: Body, after: Body, wall: Line) -> Bool {
  before.ring == after.ring
    or every i in 0..point_count { never_meets(edge(before.ring, i), edge(after.ring, i), wall) }
}

// Moves each point straight to its new position, unless some of the skin could touch a wall on the
// way.
pub fn Body.move_to(edit self, take next: Body, walls: [Line]) -> Bool {
  claim if result { @ring == old next.ring } else { identical(self, old self) }
  claim every wall in walls { stays_clear(old self, self, wall) }

  // It's only refused if some link isn't clear of some wall.
  claim result or any wall in walls {
    any i in 0..point_count { not is_clear(edge(@ring, i), edge(old next.ring, i), wall) }
  }

  if not walls.all(wall => @can_reach(next, wall)) { return false }
  self = next
  true
}

fn Body.can_reach(self, next: Body, wall: Line) -> Bool {
  claim if result { stays_clear(self, next, wall) }

  for i in 0..point_count {
    if not is_clear(link(@ring, i), link(next.ring, i), wall) { return false }
  }

  true
}

pub fn Body.outline(self) -> List<Vector> { @ring.map(Vector.of) }
