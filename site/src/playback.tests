fn final_outline(frame_seconds: F64) -> List<Vector> {
  var playback = Playback(:jar)
  playback.advance(frame_seconds)
  playback.launch(Aim { angle: 45, power: 30 })
  while playback.is_moving() { playback.advance(frame_seconds) }

  playback.outline()
}

test "a leap ends the same way at any frame rate" {
  expect final_outline(1.0 / 144.0) == final_outline(1.0 / 23.0)
}

test "the cat flies along the forecast, which ends where it meets the box" {
  var playback = Playback(:parcel)
  chosen = Aim { angle: 60, power: 45 }
  path = playback.forecast(chosen)
  playback.launch(chosen)
  for point in path {
    playback.advance(1.0 / 20.0)
    expect (polygon.average(playback.outline()) - point).length() < 10.0
  }

  expect (path[path.size - 1] - Vector(640.0, 384.0)).length() < 70.0
}
