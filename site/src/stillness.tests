import ./vector { Vector }

test "a slow creep starts the count again, though each step of it is tiny" {
  var watched = Stillness(Body.sitting(Vector {}))
  counts = List.filled_by(5, i => {
    watched.watch(Body.sitting(Vector(0.0, 0.3 * F64(i + 1))))
    Int(watched.steps)
  })

  expect counts == [1, 2, 3, 0, 1]
}

test "a cat may stray by exactly one unit in each direction, and no more" {
  way = each(Vector(1.0, 0.0), Vector(-1.0, 0.0), Vector(0.0, 1.0), Vector(0.0, -1.0))
  var watched = Stillness(Body.sitting(Vector {}))
  watched.watch(Body.sitting(way))
  expect watched.steps == 1
  watched.watch(Body.sitting(way * (1025.0 / 1024.0)))
  expect watched.steps == 0
}
