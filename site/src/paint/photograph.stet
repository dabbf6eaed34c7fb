// A square picture of a container, with the cat just as it settled there.
import ../figure { Figure, Pose }
import ../place { Place }
import ../polygon
import ../portrait { Portrait }
import ../room
import ../vector { Vector }
import ./animal { Likeness }
import ./pen { Pen }
import ./scene

// With no portrait, the container is shown empty.
pub fn paint(pen: Pen, place: Place, portrait: read Portrait?, pixels: F64) {
  cat = portrait.map(taken => likeness(place, taken))
  var subject = place.room().container.outline()
  if cat is some(present) { subject += present.figure.outline + present.figure.tail }

  (low, high) = polygon.bounds(subject)
  side = max(high.x - low.x, high.y - low.y) + 64.0
  corner = low.toward(high, 0.5) - side / 2.0
  inside_room =
    Vector(corner.x.clamp(0.0, room.width - side), corner.y.clamp(0.0, room.height - side))
  scale = pixels / side
  pen.at(-inside_room * scale, scale: scale, () => scene.paint(pen, place, cat))
}

fn likeness(place: Place, portrait: Portrait) -> Likeness {
  (outline, walls, facing) = (portrait.outline(), place.room().walls(), place.room().facing())
  resting = Figure(outline, Pose.best(outline, walls, facing), walls, facing, swish: 2.0)
  Likeness {
    figure: resting,
    coat: portrait.coat,
    mood: if portrait.fit == 100 or place.is_gold(portrait.fit) { :asleep } else { :watchful },
  }
}
