import ./container { Container }

const ground = wall.along([Vector(-2000.0, 500.0), Vector(2000.0, 500.0)], springiness: 0.4)

// Every step has to be one that the body accepts.
fn run(edit cat: Cat, walls: [Wall], tenths: Int) {
  for _ in 0..steps_a_second * tenths / 10 { expect cat.step(walls) }
}

fn height(cat: Cat) -> F64 {
  ys = cat.body.outline().map(point => point.y)
  (ys.max() else 0.0) - (ys.min() else 0.0)
}

test "a cat in the air follows a parabola" {
  var cat = Cat(Vector {}, Vector(300.0, -800.0))
  start = polygon.average(cat.body.outline())
  run(edit cat, [], 10)
  travel = polygon.average(cat.body.outline()) - start
  expect travel.x.is_near(300.0, 1.0) and travel.y.is_near(-300.0, 2.0)
}

test "a cat squashes as it lands, bounces, and then slowly spreads out" {
  var cat = Cat(Vector(0.0, 490.0), Vector(0.0, 800.0))
  expect height(cat).is_near(112.0, 0.1)
  run(edit cat, ground, 1)
  expect height(cat) < 95.0
  run(edit cat, ground, 1)
  expect cat.velocity().y < -50.0
  run(edit cat, ground, 11)
  alert_height = height(cat)
  run(edit cat, ground, 35)
  expect height(cat) < alert_height - 10.0 and cat.drowsiness() == 1.0
  expect polygon.area(cat.body.outline()).is_near(12_000.0, 15.0)
}

fn fastest_rise(walls: [Wall]) -> F64 {
  var cat = Cat(Vector(0.0, 490.0), Vector(0.0, 800.0)), fastest = 0.0
  for _ in 0..steps_a_second / 2 {
    expect cat.step(walls)
    fastest = max(fastest, -cat.velocity().y)
  }

  fastest
}

test "a cushion gives back more speed than the floor, but less than it got" {
  expect 300.0 < fastest_rise(ground) < 450.0
  expect 650.0 < fastest_rise([Wall { ..ground[0], springiness: 0.85 }]) < 750.0
}

fn fit_after_dropping(speed: F64) -> Int {
  flask = Container.turned(0.0, [
    (300.0, 120.0), (340.0, 54.0), (380.0, 54.0), (420.0, 200.0), (500.0, 200.0),
  ])
  var cat = Cat(Vector(0.0, 290.0), Vector(0.0, speed))
  run(edit cat, wall.along(flask.outline()), 50)
  flask.fit(cat.body.outline())
}

test "speed forces a cat through a neck that it would otherwise sit on" {
  expect 10 < fit_after_dropping(0.0) < 50
  expect fit_after_dropping(900.0) == 100
}

test "a cat stops dead if the physics proposes a move through a wall" {
  var cat = Cat(Vector(0.0, 550.0), Vector(100.0, 0.0))
  before = copy cat.body
  expect not cat.step(ground)
  expect cat.body == before and cat.velocity() == Vector {}
}
