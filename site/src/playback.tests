fn final_outline(frame_seconds: F64) -> List<Vector> {
  var playback = Playback(:house(:jar))
  playback.advance(frame_seconds)
  playback.launch(Aim { angle: 45, power: 30 })
  while playback.is_moving() { playback.advance(frame_seconds) }

  playback.outline()
}

test "a leap ends the same way at any frame rate" {
  expect final_outline(1.0 / 144.0) == final_outline(1.0 / 23.0)
}

test "the cat flies along the forecast, which ends where it meets the box" {
  var playback = Playback(:house(:parcel))
  aim = Aim { angle: 60, power: 45 }
  path = playback.forecast(aim)
  playback.launch(aim)
  for point in path {
    playback.advance(1.0 / 20.0)
    expect (polygon.average(playback.outline()) - point).length() < 10.0
  }

  expect (path[path.size - 1] - Vector(640.0, 384.0)).length() < 70.0
}

test "a cat that leaps straight up lands with one thump, at the speed that it left" {
  var playback = Playback(:house(:parcel)), impacts = List<F64>()
  playback.launch(Aim { angle: 90, power: 10 })
  while playback.is_moving() {
    playback.advance(1.0 / 60.0)
    if playback.impact is some(speed) { impacts.push(speed) }
  }

  expect impacts.size == 1 and impacts[0].is_near(400.0, 20.0)
}

test "there's no portrait until the cat settles, and then it's of that cat, with its fit" {
  var playback = Playback(:house(:fishbowl))
  aim = Aim { angle: 43, power: 56 }
  playback.launch(aim)
  while playback.is_moving() {
    expect playback.portrait(aim, :soot) is none
    playback.advance(0.1)
  }

  taken = playback.portrait(aim, :soot) else panic("a quarter of a cat is a success")
  expect (taken.fit, taken.aim, taken.coat) == (25, aim, :soot)
  expect taken.outline() == playback.outline()
}

test "a cat looks still for half a second of the player's time before it's judged" {
  var playback = Playback(:house(:parcel)), frames = List<List<Vector>>()
  playback.launch(Aim { angle: 60, power: 45 })
  while playback.is_moving() {
    playback.advance(1.0 / 60.0)
    frames.push(playback.outline())
  }

  // Two places that are each within one unit of a third may be two apart.
  for outline in frames[frames.size - 30..] {
    for i, point in playback.outline() {
      expect (outline[i].x - point.x).abs() <= 2.0 and (outline[i].y - point.y).abs() <= 2.0
    }
  }
}
