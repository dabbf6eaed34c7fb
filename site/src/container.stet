// The shape of a container, and how much of a cat is in it.
import ./grid { Line }
import ./polygon
import ./vector { Vector }

pub type Percent = Int where 0 <= it <= 100

// Where a container's two sides are at one height.
pub data Rung { y: F64, left: F64, right: F64 }
pub Rung is vector

// The rungs go from the rim down to the bottom, and the sides run straight between them.
pub data Container { rungs: List<Rung> } where rungs.size >= 2

// A container that's the same on both sides of `x`. Each pair is a y, and the width there.
pub fn Container.turned(x: F64, profile: [(F64, F64)]) -> Container {
  Container {
    rungs: profile.map(((y, width)) => Rung { y, left: x - width / 2.0, right: x + width / 2.0 }),
  }
}

// Rounds the sides by cutting their corners twice. The rim and the bottom stay as they are.
pub fn Container.rounded(self) -> Container {
  Container { rungs: cut_corners(cut_corners(@rungs)) }
}

fn cut_corners(rungs: [Rung]) -> List<Rung> {
  var smoother: List<Rung> = [rungs[0]]
  for i in 1..rungs.size - 1 {
    smoother.push(rungs[i] * 0.75 + rungs[i - 1] * 0.25)
    smoother.push(rungs[i] * 0.75 + rungs[i + 1] * 0.25)
  }

  smoother.push(rungs[rungs.size - 1])
  smoother
}

pub fn Container.rim(self) -> Rung { @rungs[0] }
pub fn Container.bottom(self) -> Rung { @rungs[@rungs.size - 1] }

pub fn Rung.middle(self) -> Vector { Vector((@left + @right) / 2.0, @y) }

// The corners of the wall, from the right end of the rim, round the bottom, to the left end.
pub fn Container.outline(self) -> List<Vector> {
  @rungs.map(rung => Vector(rung.right, rung.y))
    + @rungs.reversed().map(rung => Vector(rung.left, rung.y))
}

// Every straight piece of the container's wall. This is for claims, so it's taken from the rungs
// that a fit is measured by, and not from `outline`.
pub type Side = right(Size) | left(Size) | bottom

// A right or left side is the piece below the rung that it names. The lowest rung has none.
pub spec fn Container.line_of(self, side: Side) -> Line? {
  last = @rungs.size - 1
  match side {
    :right(i) if i < last =>
      line(@rungs[i].right, @rungs[i].y, @rungs[i + 1].right, @rungs[i + 1].y)
    :left(i) if i < last => line(@rungs[i + 1].left, @rungs[i + 1].y, @rungs[i].left, @rungs[i].y)
    :bottom => line(@rungs[last].right, @rungs[last].y, @rungs[last].left, @rungs[last].y)
    else => none
  }
}

spec fn line(from_x: F64, from_y: F64, to_x: F64, to_y: F64) -> Line {
  Line { from: Vector(from_x, from_y).nearest_spot(), to: Vector(to_x, to_y).nearest_spot() }
}

// The share of the cat that's below the rim. What hangs down outside the walls doesn't count.
pub fn Container.fit(self, cat: [Vector]) -> Percent {
  var inside = 0.0
  for i in 1..@rungs.size {
    band = Container { rungs: copy @rungs[i - 1..=i] }
    inside += polygon.area(polygon.clipped(cat, band.outline()))
  }

  // The margin keeps a rounding error from turning exactly 100% into 99%.
  (100.0 * inside / polygon.area(cat) + 1e-6).to_int_clamped(low: 0, high: 100)
}
