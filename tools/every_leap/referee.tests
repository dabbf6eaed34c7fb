import /site/src/aim { Angle, Power }
import /site/src/body { Body }
import /site/src/level { Level }

test "any leap that a player can set is fair" (level: Level, angle: Angle, power: Power) {
  set_time_limit(5m)
  expect play(level.room(), Aim { angle, power }) succeeds
}

test "gentle and middling leaps are fair in every room" {
  set_time_limit(5m)
  (angle, power) = each((0, 0), (25, 30), (55, 60))
  expect play(each(Level.all).room(), Aim { angle: Angle(angle), power: Power(power) }) succeeds
}

// Few leaps end on an edge, so a random sample may have none. These sweep across edges.
test "leaps that land on a ledge, at its edge and past it are all fair" {
  set_time_limit(5m)
  (level, angle, power) = each((Level.mug, 51, 38), (Level.carton, 33, 92), (Level.glass, 48, 59))
  aim = Aim { angle: Angle(angle), power: Power(power + each(0..8)) }
  expect play(level.room(), aim) succeeds
}

test "a cat that hangs on a rim's tip, between two of its points, isn't in midair" {
  expect play(Level.mug.room(), Aim { angle: 34, power: 65 }).fit == 44
}

const parcel = Level.parcel.room()

fn sitting_at(x: F64, y: F64) -> List<Vector> { Body.sitting(Vector(x, y)).outline() }

test "the referee sees a cat that's stuck, in a wall, out of the room or in midair" {
  expect play(Room { ..parcel, perch: Vector(590.0, 440.0) }, Aim {}) fails :refused_step
  expect check_place(sitting_at(576.0, 382.0), parcel.walls()) fails :inside_wall
  expect check_place(sitting_at(200.0, 700.0), parcel.walls()) fails :out_of_room
  expect check_support(sitting_at(200.0, 500.0), parcel.walls()) fails :judged_in_midair
}

test "the referee sees a cat that's only just touching a ledge, on either side" {
  way = each(1.0, -1.0)
  ledge = [Wall { from: Vector(450.0 - 200.0 * way, 300.0), to: Vector(450.0, 300.0) }]
  expect check_support(sitting_at(450.0, 294.0), ledge) succeeds
  expect check_support(sitting_at(450.0 + 45.0 * way, 307.0), ledge) fails :judged_while_toppling
}

test "the referee sees a verdict that's early or wrong" {
  var film = List.filled(241, sitting_at(0.0, 0.0))
  expect check_stillness(film) succeeds
  expect check_stillness(film[1..]) fails :judged_while_moving
  film[100] = sitting_at(0.0, 1.01)
  expect check_stillness(film) fails :judged_while_moving
  expect check_fit(41, 40.999) fails :wrong_fit
  expect check_fit(99, 100.0 - 1e-12) fails :wrong_fit
}
