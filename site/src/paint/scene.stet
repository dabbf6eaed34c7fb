import ../place { Place }
import ./animal { Likeness }
import ./backdrop
import ./furniture
import ./pen { Pen }
import ./vessel

// Paints a whole room, in the room's own units.
pub fn paint(pen: Pen, place: Place, cat: read Likeness?) {
  room = place.room()
  backdrop.paint(pen, place.setting())
  for piece in room.furniture { furniture.paint(pen, piece) }
  vessel.paint_back(pen, place, room.container)
  if cat is some(present) { animal.paint(pen, present) }
  vessel.paint_front(pen, place, room.container)
}
