// This is 100 wide, from 50 to 150, and its rim is at 100.
const carton = Container.turned(100.0, [(100.0, 100.0), (200.0, 100.0)])

fn block(left: F64, top: F64, right: F64, bottom: F64) -> List<Vector> {
  [Vector(left, top), Vector(right, top), Vector(right, bottom), Vector(left, bottom)]
}

test "the fit is the share of the cat that's below the rim" (depth: Percent) {
  top = F64(depth)
  expect carton.fit(block(60.0, top, 140.0, top + 100.0)) == depth
}

test "the fit is rounded down, so a whisker above the rim isn't 100%" {
  expect carton.fit(block(60.0, 99.9, 140.0, 199.9)) == 99
  expect carton.fit(block(60.0, 0.9, 140.0, 100.9)) == 0
}

test "a cat that's beside or under the container isn't in it, though it's below the rim" {
  expect carton.fit(block(160.0, 120.0, 260.0, 200.0)) == 0
  expect carton.fit(block(60.0, 210.0, 140.0, 300.0)) == 0
}

test "only the inner leg counts when a cat hangs over the rim" {
  // A bar of 60 by 20 is above the rim, and a leg of 20 by 70 hangs on each side of the wall.
  corners = [
    (120.0, 80.0), (180.0, 80.0), (180.0, 170.0), (160.0, 170.0), (160.0, 100.0), (140.0, 100.0),
    (140.0, 170.0), (120.0, 170.0),
  ]
  expect carton.fit(corners.map(((x, y)) => Vector(x, y))) == 35
}

test "the hollows beside a vase's neck aren't in the vase" {
  // Each of its two bands is 50 high and 60 wide on average, and the cat is 100 by 200.
  vase = Container.turned(100.0, [(100.0, 100.0), (150.0, 20.0), (200.0, 100.0)])
  expect vase.fit(block(50.0, 0.0, 150.0, 200.0)) == 30
}

test "a cat that's wholly inside a round bowl is 100% in" (nudge: u8) {
  bowl = Container.turned(100.0, [(100.0, 90.0), (150.0, 170.0), (200.0, 90.0)]).rounded()
  shift = F64(nudge) / 37.0
  expect bowl.fit(block(70.0 + shift, 103.0 + shift, 120.3, 190.7)) == 100
}
