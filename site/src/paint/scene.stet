import ../level { Level }
import ../polygon
import ./animal { Likeness }
import ./backdrop
import ./furniture
import ./pen { Pen }
import ./vessel

// Paints a whole room, in the room's own units.
pub fn paint(pen: Pen, place: Level, cat: Likeness?) {
  room = place.room()
  backdrop.paint(pen, place)
  for piece in room.furniture { furniture.paint(pen, piece) }
  vessel.paint_back(pen, place, room.container)

  // The container's front fades as the cat comes near, so that the squeeze can be seen.
  var opacity = 1.0
  if cat is some(present) {
    animal.paint(pen, present)
    distance = polygon.room_at(present.figure.outline, polygon.average(room.container.outline()))
    opacity = ((distance - 100.0) / 100.0).clamp(0.14, 1.0)
  }

  vessel.paint_front(pen, place, room.container, opacity)
}
