// Turns a drag of the pointer into an aim.
import ./aim { Aim }
import ./vector { Vector }

// These are in the room's units. Anything shorter than the first is only a tap.
pub const shortest_pull = 20.0
const full_pull = 240.0

pub data Drag { pointer_id: Int, from: Vector, to: Vector }

// Some people pull back, as with a slingshot, and others drag the way that the cat should go. The
// cat only leaps up and toward the container, so both can be understood.
pub fn Drag.aim(self, facing: F64) -> Aim? {
  pull = Vector((@from.x - @to.x) * facing, @to.y - @from.y)
  if pull.length() < shortest_pull { return none }
  way = if pull.x + pull.y < 0.0 { -pull } else { pull }
  power = 100.0 * (pull.length() - shortest_pull) / (full_pull - shortest_pull)
  Aim {
    angle: way.y.atan2(way.x).to_degrees().round().to_int_clamped(low: 0, high: 90),
    power: power.round().to_int_clamped(low: 0, high: 100),
  }
}
