import ./vector { Vector }

test "a slow creep starts the count again, though each step of it is tiny" {
  var watched = Stillness(Body.sitting(Vector {}))
  counts = List.filled_by(5, i => {
    watched.watch(Body.sitting(Vector(0.0, 0.3 * F64(i + 1))))
    Int(watched.steps)
  })

  expect counts == [1, 2, 3, 0, 1]
}
