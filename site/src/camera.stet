import ./room { height, width }
import ./vector { Vector }

// `corner` is the point of the room that's at the top left of the picture.
pub data Camera { corner: Vector = Vector {}, zoom: F64 = 1.0 }
pub Camera is vector

const close_zoom = 1.55

// Looks closely at `subject`, and leaves space for its portrait on the side that the cat came from.
pub fn Camera.close_up(subject: Vector, facing: F64) -> Camera {
  size = Vector(width, height) / close_zoom
  corner = subject - Vector(size.x * (0.5 + 0.2 * facing), size.y / 2.0)
  Camera { corner: within_room(corner, size), zoom: close_zoom }
}

fn within_room(corner: Vector, size: Vector) -> Vector {
  Vector(corner.x.clamp(0.0, width - size.x), corner.y.clamp(0.0, height - size.y))
}

expect Camera.close_up(Vector {}, 1.0).corner == Vector {}
expect (Camera.close_up(Vector(900.0, 560.0), 1.0).corner - Vector(319.4, 198.7)).length() < 0.1
