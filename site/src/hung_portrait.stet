// A portrait that the player has hung in a frame, in place of the container's best.
import json { Json }
import ./body { Body }
import ./container { Percent }
import ./place { Place }
import ./portrait { Portrait }
import ./room { Room }

// `best` is the container's best when the portrait was hung.
pub data HungPortrait { portrait: Portrait, best: Percent }
pub HungPortrait is Json { is_saved = true }

pub const key_prefix = "cat-into-box.frame."

// Where a frame's hung portrait is saved. A pot's id outlasts its name and glaze, but not its
// removal.
pub fn key_of(place: Place) -> Text {
  claim result != "cat-into-box.album" and result != "cat-into-box.shelf"

  match place {
    :house(level) => "{key_prefix}house.{level.name}"
    :own(pot) => "{key_prefix}own.{pot.id}"
  }
}

pub proof fn frames_share_no_key(one: Place, other: Place) {
  claim (key_of(one) == key_of(other)) == match (one, other) {
    (:own(first), :own(second)) => first.id == second.id
    else => one == other
  }

  // Each key gives back its own place, so equal keys are one place's.
  key_reads_back(one)
  key_reads_back(other)
}

// The numbers are where "house." or "own." begins, and where it ends.
proof fn key_reads_back(place: Place) {
  claim match place {
    :house(level) => key_of(place)[19] == 'h' and key_of(place).bytes[25..] == level.name.bytes
    :own(pot) => key_of(place)[19] == 'o' and key_of(place).bytes[23..] == pot.id.bytes
  }
}

// Reads one that was saved, and puts its label right. A torn cat has no fit that a plaque could
// give, so it's dropped, which costs no score.
pub fn HungPortrait.recover(saved: Str, room: Room) -> HungPortrait? {
  claim if result is some(kept) { kept.portrait.is_true_of(room) }
  claim if json.try_decode<HungPortrait>(saved) is some(was)
      and Body.of(was.portrait.ring) is not none {
    if was.portrait.is_true_of(room) { result == was }
  }

  found = try json.try_decode<HungPortrait>(saved)
  if Body.of(found.portrait.ring) is none { return none }
  HungPortrait { ..found, portrait: try found.portrait.remeasured(room) }
}

// What a frame shows. A new best goes up even if the tab that set it left the hung portrait saved,
// as one that's still running an earlier version would.
pub fn framed(best: Portrait?, hung: HungPortrait?) -> Portrait? {
  claim match hung {
    some(up) if (best?.fit else 0) <= up.best => result == up.portrait
    else => result == best
  }

  // No frame is emptied by hanging.
  claim best is none or result is not none

  up = hung else return best
  if best is some(record) and record.fit > up.best { best } else { up.portrait }
}
