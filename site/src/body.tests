const seat = Vector(200.0, 500.0)

fn of_outline(outline: [Vector]) -> Body? { Body.of(outline.map(point => point.nearest_spot())) }

fn wall(from: Vector, to: Vector) -> Line {
  Line { from: from.nearest_spot(), to: to.nearest_spot() }
}

test "a cat can be squashed, but can't grow or shrink" {
  outline = Body.sitting(seat).outline()
  expect of_outline(outline.map(point => Vector(point.x * 2.0, point.y / 2.0))) is not none
  expect of_outline(outline.map(point => Vector(point.x * 1.02, point.y))) is none
  expect of_outline(outline.map(point => Vector(point.x * 0.98, point.y))) is none
}

test "a cat can't be stretched until it tears" {
  outline = Body.sitting(seat).outline()
  expect of_outline(outline.map(point => Vector(point.x * 4.0, point.y / 4.0))) is none
}

// A rectangle that has 14 equal links on each side.
fn brick(width: F64, height: F64) -> Body? {
  corners = [Vector {}, Vector(width, 0.0), Vector(width, height), Vector(0.0, height), Vector {}]
  of_outline(
    List.filled_by(56, i => corners[i / 14].toward(corners[i / 14 + 1], F64(i % 14) / 14.0))
  )
}

test "a link may be 24 units long, and no longer" {
  expect brick(14.0 * 24.0, 35.7) is not none
  expect brick(14.0 * 24.001, 35.7) is none
}

test "the area may be out by 1%, and no more" {
  expect brick(120.0, 99.0) is not none and brick(120.0, 101.0) is not none
  expect brick(120.0, 98.999) is none and brick(120.0, 101.001) is none
}

test "a cat can't be knotted, turned inside out or left with a piece missing" {
  var outline = Body.sitting(seat).outline()
  expect of_outline(outline.reversed()) is none
  expect of_outline(outline[1..]) is none
  outline.swap(10, 11)
  expect of_outline(outline) is none
}

test "a cat moves up to a wall, but not into it or past it" {
  walls = [wall(Vector(300.0, 0.0), Vector(300.0, 600.0))]
  var body = Body.sitting(seat)
  expect body.move_to(Body.sitting(Vector(230.0, 500.0)), walls)
  expect not body.move_to(Body.sitting(Vector(240.0, 500.0)), walls)
  expect not body.move_to(Body.sitting(Vector(500.0, 500.0)), walls)
  expect body == Body.sitting(Vector(230.0, 500.0))
}

test "a cat can't swallow a wall that's smaller than itself" {
  var body = Body.sitting(seat)
  crumb = wall(Vector(400.0, 440.0), Vector(401.0, 441.0))
  expect not body.move_to(Body.sitting(Vector(400.0, 500.0)), [crumb])
}
