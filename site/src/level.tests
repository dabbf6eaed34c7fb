import ./body { Body }

test "the cat starts on its perch, outside the container and clear of every wall" {
  room = each(Level.all).room()
  outline = Body.sitting(room.seat()).outline()
  gaps = room.walls().flat_map(wall => outline.map(point => wall.offset_to(point).length()))
  expect (gaps.min() else 0.0).is_near(6.5, 0.01)
  expect room.container.fit(outline) == 0
}

// Measuring a fit relies on this.
test "a container's rungs go downward, and its sides never cross" {
  rungs = each(Level.all).room().container.rungs
  for i, rung in rungs {
    expect rung.left < rung.right
    expect i == 0 or rungs[i - 1].y < rung.y
  }
}

expect Level.parcel.room().facing() == 1.0 and Level.mug.room().facing() == -1.0
expect Level.parcel.next() == :bowl and Level.vase.next() is none
