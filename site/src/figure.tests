import ./aim { Aim }
import ./body { Body }
import ./grid { is_clear }
import ./leap { Leap }
import ./level { Level }

test "a sitting cat has its head up and forward, both ears pricked and its tail behind" {
  facing = each(1.0, -1.0)
  outline = Body.sitting(Vector {}).outline()
  figure = Figure(outline, Pose.best(outline, [], facing), [], facing)
  expect figure.head.x * facing > 5.0 and figure.head.y < -60.0
  expect figure.ears.map(each_ear => each_ear.length) == [24.0, 24.0]
  expect figure.tail.size == 21 and figure.tail.all(joint => joint.x * facing < -50.0)
}

test "the ears and the tail stay on the cat's side of a container" {
  room = each(Level.vase, Level.decanter).room()
  (walls, facing) = (room.walls(), room.facing())
  var attempt = Leap(room, Aim { angle: 78, power: 75 })
  while attempt.fit is none {
    for _ in 0..48 { expect attempt.step() }
    outline = attempt.cat.body.outline()
    figure = Figure(outline, Pose.best(outline, walls, facing), walls, facing)
    ears = figure.ears.map(one => Wall { from: one.base, to: one.base + one.way * one.length })
    for part in ears + wall.along(figure.tail) {
      expect walls.all(side => is_clear(part.line(), part.line(), side.line()))
    }
  }
}
