// The state of play, and all that a player can do to it.
import ./aim { Aim, Angle, Power }
import ./container { Percent }
import ./drag { Drag }
import ./frames
import ./notice
import ./place { Place }
import ./playback { Playback }
import ./portrait { Portrait, Standing }
import ./preferences
import ./saved_album
import ./saved_shelf
import ./sound
import ./vector { Vector }

pub data Verdict { portrait: Portrait, standing: Standing }

pub var playback = Playback(:house(:parcel))
pub var pull: Drag? = none
pub var verdict: Verdict? = none
var set_aim = Aim {}

// A pot's name and glaze may have changed since its room was set up.
pub live place: Place = match @playback.place {
  :own(pot) if saved_shelf.shelf.entry(pot) is some(entry) => :own(entry.pot)
  else => @playback.place
}

// This is none at the end of the house or of the shelf.
pub live following: Place? = match @place {
  :house(level) => level.next().map(Place.house)
  :own(pot) => saved_shelf.shelf.after(pot).map(Place.own)
}

// The start of the house or of the shelf, whichever is being played.
pub live first_place: Place = match @place {
  :own(_) if saved_shelf.shelf.entries.first() is some(oldest) => :own(oldest.pot)
  else => :house(:parcel)
}

pub live is_moving = @playback.is_moving()

// A drag only becomes the set aim when it's let go, so one that's canceled changes nothing.
pub live pulled_aim = @pull?.aim(@place.room().facing())
pub live plan = @pulled_aim else @set_aim

// This is 0 until there has been a success where the cat is now.
pub live best: Percent = frames.best_at(@place)?.fit else 0

// The aim starts from the best leap so far, so that it can be improved on.
pub fn visit(destination: Place) {
  call_back()
  @playback = Playback(destination)
  @set_aim = frames.best_at(destination)?.aim else Aim {}
}

fn visit_the_house() { visit(:house(saved_album.album.suggestion())) }

task carry_on { visit_the_house() }

task leave_a_pot_that_has_gone {
  run while @playback.place is :own(pot) and saved_shelf.shelf.entry(pot) is none

  notice.show(:pot_gone)
  visit_the_house()
}

pub fn set_angle(angle: Angle) { set_plan(Aim { ..@plan, angle }) }
pub fn set_power(power: Power) { set_plan(Aim { ..@plan, power }) }

// Changing the plan after a leap brings the cat back, so that the new arc can be seen.
fn set_plan(aim: Aim) {
  if @is_moving { return }
  call_back()
  @set_aim = aim
}

pub fn leap() {
  if @is_moving { return }
  set_plan(@plan)
  @playback.launch(@set_aim)
  sound.chirrup()
}

// A leap that hasn't settled is abandoned, and isn't judged.
pub fn call_back() {
  cancel_pull()
  clear_leap()
}

fn clear_leap() {
  @verdict = none
  @playback.return_to_perch()
}

pub fn start_pull(pointer_id: Int, point: Vector) {
  if @is_moving or @pull is not none { return }
  @pull = Drag { pointer_id, from: point, to: point }
}

pub fn move_pull(pointer_id: Int, point: Vector) {
  if @pull?.pointer_id != pointer_id { return }
  if edit @pull is some(held) { held.to = point }
  if @pulled_aim is not none { clear_leap() }
}

pub fn release_pull(pointer_id: Int) {
  if @pull?.pointer_id != pointer_id { return }
  if @pulled_aim is none { cancel_pull() } else { leap() }
}

pub fn cancel_pull() { @pull = none }

pub fn advance(seconds: F64) {
  was_moving = @is_moving
  @playback.advance(seconds)
  if @playback.impact is some(speed) { sound.thump(speed) }
  if was_moving and not @is_moving { take_portrait() }
}

fn take_portrait() {
  portrait = @playback.portrait(@set_aim, preferences.chosen_coat) else {
    sound.grumble()
    return
  }

  standing = frames.offer(@playback.place, portrait) else return
  @verdict = Verdict { portrait, standing }
  sound.purr()
}

// Puts the card's portrait in its container's frame.
pub fn hang() {
  if @verdict is some(shown) { frames.hang(@place, shown.portrait) }
}
