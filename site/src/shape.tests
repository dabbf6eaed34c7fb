import ./rooms

test "a shape stands in the Decanter's place, with its widths evenly spaced and its sides rounded" {
  hourglass = Shape { height: 200, widths: [160, 60, 60, 160, 200] }
  expect hourglass.profile().rungs.map(rung => (rung.y, rung.left, rung.right)) == [
    (307.0, 560.0, 720.0), (357.0, 610.0, 670.0), (407.0, 610.0, 670.0),
    (457.0, 560.0, 720.0), (507.0, 540.0, 740.0),
  ]
  expect hourglass.room().container == hourglass.profile().rounded()
  expect Room { ..hourglass.room(), container: rooms.decanter.container } == rooms.decanter
}

test "each number is allowed just within the limits that its control shows" {
  measure = each(Measure.all)
  for number in 0..300 {
    var numbers = List.filled(6, 100)
    numbers[Int(measure)] = number
    expect (Shape.of(numbers) is not none) == (measure.least <= number <= measure.most)
  }
}
