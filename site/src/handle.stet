// The handles on the workshop's picture, in the room's units.
import ./shape { Measure, Shape }
import ./vector { Vector }

// A press takes the nearest handle that's within this distance, so a finger needn't be exact.
const reach = 36.0

// The widths' handles take turns on the right and the left, which keeps them apart on a low shape.
fn side_of(part: Measure) -> F64 {
  if Int(part) % 2 == 1 { 1.0 } else { -1.0 }
}

pub fn position_of(part: Measure, shape: Shape) -> Vector {
  profile = shape.profile()
  if part == :height { return profile.rim().middle() }
  rung = profile.rungs[Int(part) - 1]
  Vector(if side_of(part) > 0.0 { rung.right } else { rung.left }, rung.y)
}

// A handle that's held, and its number when it was taken.
pub data Grip { pointer_id: Int, part: Measure, from: Vector, number: Int }

pub fn Grip.near(pointer_id: Int, point: Vector, shape: Shape) -> Grip? {
  part = try Measure.all.min_by(each_part => (position_of(each_part, shape) - point).length())
  if (position_of(part, shape) - point).length() > reach { return none }
  Grip { pointer_id, part, from: point, number: shape.numbers()[Int(part)] }
}

// A handle stops at the end of its range. Both sides move, so a width changes twice as fast.
pub fn Grip.number_at(self, point: Vector) -> Int {
  moved = point - @from
  change = if @part == :height { -moved.y } else { 2.0 * moved.x * side_of(@part) }
  (F64(@number) + change).round().to_int_clamped(low: @part.least, high: @part.most)
}
