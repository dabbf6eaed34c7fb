// The state of play, and all that a player can do to it.
import ./aim { Aim, Angle, Power }
import ./level { Level }
import ./playback { Playback }

pub var place = Level.parcel
pub var plan = Aim {}
pub var stage = Playback(:parcel)

pub live is_moving = @stage.is_moving()

pub fn set_angle(angle: Angle) { set_plan(Aim { ..@plan, angle }) }
pub fn set_power(power: Power) { set_plan(Aim { ..@plan, power }) }

// Changing the plan after a leap brings the cat back, so that the new arc can be seen.
fn set_plan(chosen: Aim) {
  if @is_moving { return }
  call_back()
  @plan = chosen
}

pub fn leap() {
  if @is_moving { return }
  @stage.launch(@plan)
}

// A leap that hasn't settled is abandoned, and isn't judged.
pub fn call_back() { @stage.return_to_perch() }

pub fn advance(seconds: F64) { @stage.advance(seconds) }
