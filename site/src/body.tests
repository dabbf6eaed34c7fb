const seat = Vector(200.0, 500.0)

fn of_outline(outline: [Vector]) -> Body? { Body.of(outline.map(point => point.nearest_spot())) }

fn wall(from: Vector, to: Vector) -> Line {
  Line { from: from.nearest_spot(), to: to.nearest_spot() }
}

test "a cat can be squashed, but can't grow or shrink" {
  outline = Body.sitting(seat).outline()
  expect of_outline(outline.map(point => Vector(point.x * 2.0, point.y / 2.0))) is not none
  expect of_outline(outline.map(point => Vector(point.x * 1.02, point.y))) is none
  expect of_outline(outline.map(point => Vector(point.x * 0.98, point.y))) is none
}

test "a cat can't be stretched until it tears" {
  outline = Body.sitting(seat).outline()
  expect of_outline(outline.map(point => Vector(point.x * 4.0, point.y / 4.0))) is none
}

test "a cat can't be knotted, turned inside out or left with a piece missing" {
  var outline = Body.sitting(seat).outline()
  expect of_outline(outline.reversed()) is none
  expect of_outline(outline[1..]) is none
  outline.swap(10, 11)
  expect of_outline(outline) is none
}

test "a cat moves up to a wall, but not into it or past it" {
  walls = [wall(Vector(300.0, 0.0), Vector(300.0, 600.0))]
  var body = Body.sitting(seat)
  expect body.move_to(Body.sitting(Vector(230.0, 500.0)), walls)
  expect not body.move_to(Body.sitting(Vector(240.0, 500.0)), walls)
  expect not body.move_to(Body.sitting(Vector(500.0, 500.0)), walls)
  expect body == Body.sitting(Vector(230.0, 500.0))
}

test "a cat can't swallow a wall that's smaller than itself" {
  var body = Body.sitting(seat)
  crumb = wall(Vector(400.0, 440.0), Vector(401.0, 441.0))
  expect not body.move_to(Body.sitting(Vector(400.0, 500.0)), [crumb])
}
