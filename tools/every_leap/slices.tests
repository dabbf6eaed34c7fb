import /site/src/aim { Aim, Angle, Power }
import /site/src/leap { Leap }
import /site/src/level { Level }

test "a triangle's tip is a quarter of it, and counts only between the walls" {
  funnel = [Rung { y: 10.0, left: 0.0, right: 40.0 }, Rung { y: 30.0, left: 15.0, right: 25.0 }]
  triangle = [Vector(10.0, 0.0), Vector(30.0, 0.0), Vector(20.0, 20.0)]
  expect percent_inside(triangle, funnel) == 25.0
  expect percent_inside(triangle.map(point => point + Vector(30.0, 0.0)), funnel) == 0.0
  expect percent_inside(triangle.map(point => point + Vector(0.0, 31.0)), funnel) == 0.0
}

// The game's fit for a leap, and then the slices'.
fn both_fits(level: Level, angle: Angle, power: Power) -> (Int?, Int?) {
  var attempt = Leap(level.room(), Aim { angle, power })
  while attempt.fit is none { expect attempt.step() }
  sliced = percent_inside(attempt.cat.body.outline(), level.room().container.rungs)
  (attempt.fit.map(fit => Int(fit)), sliced.floor().to_int())
}

test "both ways of measuring agree on real cats that are draped over a rim" {
  expect both_fits(:fishbowl, 43, 56) == (25, 25)
  expect both_fits(:parcel, 22, 67) == (91, 91)
  expect both_fits(:mug, 60, 57) == (1, 1)
}
