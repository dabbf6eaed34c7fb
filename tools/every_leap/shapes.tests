import /site/src/aim { Aim, Angle, Power }
import ./referee { play }

test "any leap at any shape is fair" (shape: Shape, angle: Angle, power: Power) {
  set_time_limit(5m)
  expect play(shape.room(), Aim { angle, power }) succeeds
}

// Most leaps miss, so a random sample says little about the inside. This leap fills the Decanter.
test "a hard drop into each extreme shape is fair" {
  set_time_limit(5m)
  expect play(each(extremes()).room(), Aim { angle: 78, power: 75 }) succeeds
}

test "a crate, an hourglass and a cup give the fits that the owner expects" {
  (numbers, angle, power, fit) = each(
    ([160, 140, 140, 140, 140, 140], 30, 25, 100),
    ([160, 140, 140, 140, 140, 140], 90, 0, 0),
    ([200, 160, 60, 60, 160, 200], 10, 35, 63),
    ([200, 160, 60, 60, 160, 200], 60, 85, 100),
    ([80, 100, 100, 100, 100, 100], 20, 20, 53),
  )

  aim = Aim { angle: Angle(angle), power: Power(power) }
  expect play(shape_of(numbers).room(), aim).fit == fit
}
