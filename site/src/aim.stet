import json { Json }
import ./vector { Vector }

// This is in degrees above the horizontal, toward the container.
pub type Angle = Int where 0 <= it <= 90
pub type Power = Int where 0 <= it <= 100

// Both are whole numbers, so that a player can repeat a leap exactly.
pub data Aim { angle: Angle = 60, power: Power = 25 }
pub Aim is Json

const slowest = 300.0
const speed_per_power = 10.0

pub fn Aim.velocity(self, facing: F64) -> Vector {
  way = Vector.at_angle(F64(@angle).to_radians())
  Vector(way.x * facing, -way.y) * (slowest + speed_per_power * F64(@power))
}

expect Aim { angle: 0, power: 0 }.velocity(-1.0) == Vector(-300.0, 0.0)
expect (Aim { angle: 90, power: 100 }.velocity(1.0) - Vector(0.0, -1300.0)).length() < 1e-9
