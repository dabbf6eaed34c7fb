// Decides when a cat has settled.
import ./body { Body, point_count }
import ./cat { step_seconds, steps_a_second }
import ./grid { fineness, units }

// A cat has settled once none of it has strayed by more than one unit for half a second.
const leeway = fineness
pub const steps_to_settle = steps_a_second / 2

// The cat has stayed near `anchor` for this many steps.
pub type Stillness { pub readonly anchor: Body, pub readonly steps: Size = 0 }

pub fn Stillness.new(take anchor: Body) -> Stillness {
  claim result.steps == 0

  Stillness { anchor }
}

// The claims spell out their limits, so that changing a constant above breaks a proof.
pub spec fn is_half_a_second(steps: Int) -> Bool { steps >= 240 }

claim steps_a_second == 480 and step_seconds == 1.0 / 480.0

pub spec fn is_near(one: Body, other: Body) -> Bool {
  every i in 0..point_count {
    (one.ring[i].x - other.ring[i].x).abs() <= units(1)
      and (one.ring[i].y - other.ring[i].y).abs() <= units(1)
  }
}

// Call this once after each step.
pub fn Stillness.watch(edit self, now: Body) {
  claim if is_near(old @anchor, now) {
    @steps == old @steps + 1 and @anchor == old @anchor
  } else {
    @steps == 0 and @anchor == now
  }

  for i, spot in now.ring {
    was = @anchor.ring[i]
    if max((spot.x - was.x).abs(), (spot.y - was.y).abs()) > leeway {
      self = Stillness(now)
      return
    }
  }

  @steps += 1
}
