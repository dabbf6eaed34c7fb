test "a room's walls are its own four, its container's and its furniture's, with the rim open" {
  room = Room {
    perch: Vector(100.0, floor),
    container: Container.turned(500.0, [(200.0, 100.0), (250.0, 40.0), (297.0, 80.0)]),
    furniture: [Furniture(:table, 400.0, 600.0, top: 300.0)],
  }

  expect room.walls().map(each => (each.from.x, each.from.y, each.to.x, each.to.y)) == [
    // The room
    (-3.0, -1500.0, 903.0, -1500.0), (903.0, -1500.0, 903.0, 513.0),
    (903.0, 513.0, -3.0, 513.0), (-3.0, 513.0, -3.0, -1500.0),
    // The container
    (550.0, 200.0, 520.0, 250.0), (520.0, 250.0, 540.0, 297.0), (540.0, 297.0, 460.0, 297.0),
    (460.0, 297.0, 480.0, 250.0), (480.0, 250.0, 450.0, 200.0),
    // The table's top
    (403.0, 303.0, 597.0, 303.0), (597.0, 303.0, 597.0, 313.0),
    (597.0, 313.0, 403.0, 313.0), (403.0, 313.0, 403.0, 303.0),
  ]
}
