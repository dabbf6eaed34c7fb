import ./aim { Angle, Power }
import ./cat { steps_a_second }
import ./level { Level }
import ./vector { Vector }

// `deepest` is the most that was inside at any time.
data Outcome { fit: Percent, deepest: Percent }

fn play(level: Level, angle: Angle, power: Power) -> Outcome {
  var leap = Leap(level.room(), Aim { angle, power }), deepest: Percent = 0
  for step in 0..20 * steps_a_second {
    expect leap.step()
    if step % 24 == 0 {
      deepest = max(deepest, leap.container.fit(leap.cat.body.outline()))
    }

    if leap.fit is some(fit) { return Outcome { fit, deepest } }
  }

  panic("the cat didn't settle in 20 seconds")
}

table solution(level: Level) -> (Angle, Power) {
  :parcel    => (60, 45)
  :bowl      => (27, 84)
  :fishbowl  => (42, 99)
  :mug       => (48, 84)
  :jar       => (48, 84)
  :flowerpot => (54, 78)
  :saucepan  => (3, 21)
  :boot      => (60, 90)
  :glass     => (39, 87)
  :carton    => (39, 12)
  :decanter  => (78, 75)
  :vase      => (78, 75)
}

test "every container's goal can be reached" {
  set_time_limit(5m)
  level = each(Level.all)
  (angle, power) = solution(level)
  expect play(level, angle, power).fit >= level.goal
}

test "a slow cat only corks the decanter" { expect 20 < play(:decanter, 24, 27).fit < 50 }

test "a cat that goes in and bounces out again scores nothing" {
  outcome = play(:mug, 78, 90)
  expect outcome.deepest > 50 and outcome.fit == 0
}

test "a cat isn't judged at the top of its leap, where it's still for an instant" {
  var leap = Leap(Level.parcel.room(), Aim { angle: 90, power: 70 })
  for _ in 0..2 * steps_a_second { expect leap.step() }
  expect leap.fit is none
}

test "a cat that's stuck in midair is never judged" {
  // No real room is like this. The cat starts skewered on the rim, so every move is refused.
  room = Room { ..Level.parcel.room(), perch: Vector(590.0, 440.0) }
  var leap = Leap(room, Aim {})
  expect room.container.fit(leap.cat.body.outline()) > 0
  for _ in 0..2 * steps_a_second { expect not leap.step() }
  expect leap.fit is none
}

test "a cat that slides off the shelf over the flowerpot is judged once it has dropped in" {
  expect play(:flowerpot, 42, 93).fit > 50
}

test "a cat that topples off the outside of a rim scores nothing" {
  expect play(:decanter, 60, 80).fit == 0
}

// The skin is in the room, and outside the whole thickness of the container's sides.
fn expect_in_the_open(outline: [Vector], sides: [Wall]) {
  for point in outline {
    expect 0.0 < point.x < room.width and point.y < room.floor
    expect sides.all(side => side.offset_to(point).length() > wall.thickness / 2.0)
  }
}

test "the hardest leaps settle, and the physics never proposes a move that's refused" {
  set_time_limit(5m)
  room = each(Level.all).room()
  var leap = Leap(room, Aim { angle: each(0, 45, 80), power: 100 })
  sides = wall.along(room.container.outline())
  for step in 0..20 * steps_a_second {
    expect leap.step()
    if step % 8 == 0 { expect_in_the_open(leap.cat.body.outline(), sides) }
    if leap.fit is not none { return }
  }

  panic("the cat didn't settle in 20 seconds")
}
