// A shape that's being made, with the cat sitting beside it for scale.
import ../body { Body }
import ../coat { Coat }
import ../design { Glaze }
import ../figure { Figure, Pose }
import ../room { floor }
import ../shape { Shape }
import ../vector { Vector }
import ./animal { Likeness }
import ./pen { Pen }
import ./vessel

// The part of the room that's shown, which has space for the largest shape.
pub const corner = Vector(320.0, 240.0)
pub const size = Vector(460.0, 300.0)

pub fn paint(pen: Pen, shape: Shape, glaze: Glaze, coat: Coat, pixels: F64) {
  scale = pixels / size.x
  outline = Body.sitting(Vector(445.0, floor - 3.5)).outline()
  sitter = Figure(outline, Pose.best(outline, [], 1.0), [], 1.0, swish: 2.0)
  pen.at(-corner * scale, scale: scale, () => {
    pen.rectangle(corner.x, corner.y, size.x, size.y, "#f1e6d2")
    pen.rectangle(corner.x, floor, size.x, size.y, "#c99a6b")
    pen.line("M{corner.x} {floor + 1.0}h{size.x}")
    animal.paint(pen, Likeness { figure: sitter, coat, mood: :watchful, gaze: Vector(1.0, 0.0) })

    vessel.paint_empty(pen, glaze, shape.room().container)
  })
}
