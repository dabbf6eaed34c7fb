// A cat that has settled in a container, and how it compares with the best there.
import json { Json }
import ./aim { Aim }
import ./body { Body, point_count }
import ./coat { Coat }
import ./container { Percent }
import ./grid { Spot }
import ./room { Room }
import ./vector { Vector }

// A leap is a success if any of the cat ends up inside.
pub type Success = Int where 1 <= it <= 100

pub data Portrait { fit: Success, aim: Aim, ring: List<Spot>, coat: Coat = :ginger }
  where ring.size == point_count

pub Portrait is Json

pub fn Portrait.outline(self) -> List<Vector> { @ring.map(Vector.of) }

// The label is the measure of the cat that's pictured, in this room's container.
pub spec fn Portrait.is_true_of(self, room: Room) -> Bool { @fit == room.container.fit(@outline()) }

// If the cat is torn, it's the picture that was damaged, and that says nothing about the label.
pub spec fn Portrait.is_mislabeled(self, room: Room) -> Bool {
  Body.of(@ring) is not none and not @is_true_of(room)
}

// A whole cat can be measured again, so a damaged label needn't cost its best. This is none if no
// part of the cat is inside.
pub fn Portrait.remeasured(self, room: Room) -> Portrait? {
  claim if result is some(mended) { not mended.is_mislabeled(room) }
  claim (result == self) == not @is_mislabeled(room)

  measured = room.container.fit(@outline())
  if measured == @fit or Body.of(@ring) is none { return self }
  Portrait { ..self, fit: try Success.of(measured) }
}

// How a leap compares with the best before it.
pub type Standing = first | beats(Percent) | ties | short_of(Percent)

pub fn Standing.of(fit: Success, best: Percent) -> Standing {
  if fit < best { return :short_of(best) }
  if fit == best { return :ties }
  if best == 0 { :first } else { :beats(best) }
}
