// The marks that help a player to aim, which are drawn over the room.
import ../coat { Coat }
import ../drag { Drag }
import ../polygon
import ../vector { Vector }
import ./face
import ./pen { Pen, ink, through }

// The dots that would be on top of the cat are left out.
pub fn arc(pen: Pen, path: [Vector], outline: [Vector]) {
  middle = polygon.average(outline)
  for point in path {
    if (point - middle).length() < 78.0 { continue }
    pen.dot(point.x, point.y, 5.0, ink)
    pen.dot(point.x, point.y, 3.4, "#ffffff")
  }
}

// Letting go inside the pale circle cancels the leap.
pub fn band(pen: Pen, held: Drag) {
  pen.dot(held.from.x, held.from.y, drag.shortest_pull, "#ffffff77")
  pen.stroke(through([held.from, held.to]), "#43302b88", 3.0)
  pen.dot(held.to.x, held.to.y, 7.0, ink)
}

// Shows where the cat is while it's above the top of the picture.
pub fn overhead_marker(pen: Pen, outline: [Vector], coat: Coat) {
  middle = polygon.average(outline)
  if middle.y > -60.0 { return }
  pen.at(Vector(middle.x, 42.0), scale: 0.55 + middle.y / 4000.0, () => {
    pen.patch("M0-74L20-44H-20Z", ink)
    pen.dot(0.0, 0.0, 50.0, ink)
    pen.dot(0.0, 0.0, 45.0, coat.fur)
    face.paint(pen, coat, :thrilled, Vector(0.0, 1.0))
  })
}
