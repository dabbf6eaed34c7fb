import ./samples

test "each handle can be taken, and follows the pointer as far as its range allows" (
  outline: Shape,
  part: Measure,
  across: i8,
  down: i8,
) {
  start = position_of(part, outline)
  held = Grip.near(1, start, outline) else panic("a press on a handle takes one")
  expect held.part == part and held.number_at(start) == outline.numbers()[Int(part)]
  point = start + Vector(F64(across), F64(down))
  var numbers = outline.numbers()
  numbers[Int(part)] = held.number_at(point)
  moved = position_of(part, Shape.of(numbers) else panic("a drag leaves a real shape"))
  if part.least < numbers[Int(part)] < part.most {
    expect moved
      == if part == :height { Vector(start.x, point.y) } else { Vector(point.x, start.y) }
  }
}

expect Grip.near(1, Vector(440.0, 450.0), samples.cup.design.shape) is none
