fn line(x1: Coordinate, y1: Coordinate, x2: Coordinate, y2: Coordinate) -> Line {
  Line { from: Spot { x: x1, y: y1 }, to: Spot { x: x2, y: y2 } }
}

const slope = line(0, 0, 100, 100)

test "a line may slide along a wall" {
  expect is_clear(line(10, 5, 20, 15), line(60, 55, 70, 65), slope)
}

test "a line may not touch a wall" {
  expect not is_clear(line(10, 5, 20, 15), line(10, 10, 20, 15), slope)
}

test "a line may not jump a wall, though it's clear before and after" {
  (before, after) = (line(50, 10, 60, 10), line(10, 50, 20, 50))
  expect is_clear(before, before, slope) and is_clear(after, after, slope)
  expect not is_clear(before, after, slope)
}

test "a wall's tip may not slip between the ends of a line" {
  expect not is_clear(line(-10, 0, 0, -10), line(0, 10, 10, 0), slope)
}

type Small = Int where 0 <= it <= 6

fn side(of: Line, spot: Spot) -> Int {
  (of.to.x - of.from.x) * (spot.y - of.from.y) - (of.to.y - of.from.y) * (spot.x - of.from.x)
}

test "a line at rest is clear if either it or the wall is to one side of the other" (
  a: (Small, Small, Small, Small),
  b: (Small, Small, Small, Small),
) {
  (one, wall) = (line(a.0, a.1, a.2, a.3), line(b.0, b.1, b.2, b.3))
  sides = max(side(one, wall.from) * side(one, wall.to), side(wall, one.from) * side(wall, one.to))
  if sides != 0 { expect is_clear(one, one, wall) == (sides > 0) }
}
