fn dragged(x: F64, y: F64, facing: F64 = 1.0) -> Aim? {
  Drag { pointer_id: 1, from: Vector {}, to: Vector(x, y) }.aim(facing)
}

test "pulling back and dragging forward give the same leap, whichever way the cat faces" {
  expected = Aim { angle: 67, power: 50 }
  expect dragged(-50.0, 120.0) == expected and dragged(50.0, -120.0) == expected
  expect dragged(50.0, 120.0, facing: -1.0) == expected
}

test "a drag that's out of range gives the nearest leap" {
  expect dragged(-900.0, -100.0) == Aim { angle: 0, power: 100 }
  expect dragged(100.0, 900.0) == Aim { angle: 90, power: 100 }
}

expect dragged(-10.0, 10.0) is none
