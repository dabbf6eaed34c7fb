// The state of play, and all that a player can do to it.
import ./aim { Aim, Angle, Power }
import ./album { Portrait, Standing }
import ./archive
import ./drag { Drag }
import ./level { Level }
import ./playback { Playback }
import ./preferences
import ./sound
import ./vector { Vector }

pub data Verdict { portrait: Portrait, standing: Standing }

pub live portraits = archive.portraits

pub var stage = Playback(:parcel)
pub var pull: Drag? = none
pub var verdict: Verdict? = none
var set_aim = Aim {}

pub live place = @stage.place
pub live is_moving = @stage.is_moving()

// A drag only becomes the set aim when it's let go, so one that's canceled changes nothing.
pub live pulled_aim = @pull?.aim(@place.room().facing())
pub live plan = @pulled_aim else @set_aim

// The aim starts from the best leap so far, so that it can be improved on.
pub fn visit(chosen: Level) {
  call_back()
  @stage = Playback(chosen)
  @set_aim = @portraits.portrait(chosen)?.aim else Aim {}
}

task carry_on { visit(@portraits.suggestion()) }

pub fn set_angle(angle: Angle) { set_plan(Aim { ..@plan, angle }) }
pub fn set_power(power: Power) { set_plan(Aim { ..@plan, power }) }

// Changing the plan after a leap brings the cat back, so that the new arc can be seen.
fn set_plan(chosen: Aim) {
  if @is_moving { return }
  call_back()
  @set_aim = chosen
}

pub fn leap() {
  if @is_moving { return }
  set_plan(@plan)
  @stage.launch(@set_aim)
  sound.chirrup()
}

// A leap that hasn't settled is abandoned, and isn't judged.
pub fn call_back() {
  cancel_pull()
  clear_leap()
}

fn clear_leap() {
  @verdict = none
  @stage.return_to_perch()
}

pub fn start_pull(pointer_id: Int, point: Vector) {
  if @is_moving or @pull is not none { return }
  @pull = Drag { pointer_id, from: point, to: point }
}

pub fn move_pull(pointer_id: Int, point: Vector) {
  if @pull?.pointer_id != pointer_id { return }
  if edit @pull is some(held) { held.to = point }
  if @pulled_aim is not none { clear_leap() }
}

pub fn release_pull(pointer_id: Int) {
  if @pull?.pointer_id != pointer_id { return }
  if @pulled_aim is none { cancel_pull() } else { leap() }
}

pub fn cancel_pull() { @pull = none }

pub fn advance(seconds: F64) {
  was_moving = @is_moving
  @stage.advance(seconds)
  if @stage.impact is some(speed) { sound.thump(speed) }
  if was_moving and not @is_moving { take_portrait() }
}

fn take_portrait() {
  portrait = @stage.portrait(@set_aim, preferences.chosen_coat) else {
    sound.grumble()
    return
  }

  @verdict = Verdict { portrait, standing: archive.offer(@stage.place, portrait) }
  sound.purr()
}
