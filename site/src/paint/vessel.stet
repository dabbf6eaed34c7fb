// Paints a container in two layers, so that the cat can go between them.
import browser
import ../container { Container }
import ../design { Glaze }
import ../level { Level }
import ../place { Place }
import ../wall
import ./pen { Pen, ink, through }

data Finish { glaze: Str, edge: Str }

const glass = Finish { glaze: "#f1fdff99", edge: "#e3f6fb" }

table finish(level: Level) -> Finish {
  :parcel                                  => Finish { glaze: "#d9ab72", edge: "#e6bf8b" }
  :bowl                                    => Finish { glaze: "#f6efdf", edge: "#fffaf0" }
  :mug                                     => Finish { glaze: "#d9574e", edge: "#f0857b" }
  :flowerpot                               => Finish { glaze: "#c96f4a", edge: "#e08c66" }
  :saucepan                                => Finish { glaze: "#aeb8c2", edge: "#d9e0e6" }
  :boot                                    => Finish { glaze: "#f5cb3d", edge: "#ffe173" }
  :carton                                  => Finish { glaze: "#fdfcf7", edge: "#ffffff" }
  :vase                                    => Finish { glaze: "#f5f7fc", edge: "#ffffff" }
  :fishbowl or :jar or :glass or :decanter => glass
}

fn finish_of(place: Place) -> Finish {
  match place {
    :house(level) => finish(level)
    :own(pot) => Finish { glaze: pot.design.glaze.color, edge: pot.design.glaze.edge }
  }
}

// Only the house's containers have fittings and markings.
pub fn paint_back(pen: Pen, place: Place, container: Container) {
  (outline, foot) = (through(container.outline()), container.bottom().middle())
  if place is :house(level) { pen.at(foot, () => fittings(pen, level)) }
  pen.fill(outline, finish_of(place).glaze)
  if place is :house(level) {
    pen.inside(outline, () => pen.at(foot, () => markings(pen, level)))
  }
}

// The front is only a tint, so that the squeeze can be seen even in cardboard or china.
pub fn paint_front(pen: Pen, place: Place, container: Container) {
  pen.faded(0.15, () => pen.fill(through(container.outline()), finish_of(place).glaze))
  sides(pen, container, finish_of(place).edge)
}

// This is for a shape that's still in the workshop.
pub fn paint_empty(pen: Pen, glaze: Glaze, container: Container) {
  pen.fill(through(container.outline()), glaze.color)
  sides(pen, container, glaze.edge)
}

fn sides(pen: Pen, container: Container, edge: Str) {
  gleam(pen, container)
  pen.tube(through(container.outline()), edge, wall.thickness + 1.0)
}

fn gleam(pen: Pen, container: Container) {
  (rim, bottom) = (container.rim(), container.bottom())
  pen.line("M{rim.left} {rim.y}H{rim.right}", color: "#43302b55", width: 1.5)
  left_side = container.outline().filter(corner => corner.x < rim.middle().x)
  middle = rim.middle().toward(bottom.middle(), 0.5)
  pen.stroke(through(left_side.map(corner => corner.toward(middle, 0.24))), "#ffffff38", 5.0)
}

// The handles, stems and feet. These and the markings are drawn from the middle of the bottom.
fn fittings(pen: Pen, level: Level) {
  match level {
    :parcel => pen.mirrored(() => pen.patch("M64-123L100-92L96-86L64-110Z", "#c79a63"))
    :mug => pen.tube(Path2D("M-44-84C-84-90-84-24-44-28"), finish(level).glaze, 13.0)
    :saucepan => pen.tube(Path2D("M74-56L150-64"), "#5b514e", 14.0)
    :boot => pen.block(-80.0, -2.0, 160.0, 9.0, "#6b5530")
    :glass => pen.shape("M-4 0V68L-38 76V80H38V76L4 68V0Z", glass.edge)
    else => return
  }
}

fn markings(pen: Pen, level: Level) {
  match level {
    :parcel => {
      pen.rectangle(-11.0, -123.0, 22.0, 34.0, "#f0d9ac")
      pen.write("FRAGILE", 0.0, -54.0, 17.0, "#b5453c")
      pen.line("M26-16v-18m-5 5l5-5l5 5M42-16v-18m-5 5l5-5l5 5", color: "#7a5236")
    }
    :bowl => pen.line("M-90-60H90M-90-40H90", color: "#6f9cc9", width: 10.0)
    :mug => {
      pen.write("MINE", 0.0, -58.0, 19.0, "#fff4e4")
      pen.patch("M0-22C-24-38-8-54 0-42C8-54 24-38 0-22Z", "#fff4e4")
    }
    :fishbowl =>
      pen.line("M22 0q-10-14 0-26t0-26M36 0q8-10 2-20t4-18", color: "#6fb58a", width: 5.0)
    :jar => {
      pen.rectangle(-38.0, -120.0, 76.0, 34.0, "#fbf0d2")
      pen.write("pasta", 0.0, -98.0, 17.0, ink)
    }
    :flowerpot => {
      pen.rectangle(-70.0, -120.0, 140.0, 26.0, "#dc8660")
      pen.line(
        "M-60-50l12-12l12 12l12-12l12 12l12-12l12 12l12-12l12 12l12-12l12 12",
        color: "#f3d2b0",
        width: 3.0,
      )
    }
    :saucepan => pen.rectangle(-70.0, -20.0, 140.0, 20.0, "#cf8a5b")
    :boot => pen.line("M-20-146H100M-80-30Q-44-34-40 0", color: "#4f8a8b", width: 9.0)
    :glass => {
      pen.line("M-14-36L40-100", color: "#a9825a")
      pen.oval(2.0, -55.0, 10.0, 9.0, "#8fa845")
    }
    :carton => {
      pen.patch("M-44 0V-56q11-14 22 0t22 0t22 0t22 0V0ZM-60-173H60V-151H-60Z", "#6fa8dc")
      pen.write("MILK", 0.0, -96.0, 20.0, "#3d76b0")
    }
    :decanter => pen.line(
      "M-90-14l18-26l18 26l18-26l18 26l18-26l18 26l18-26l18 26l18-26l18 26",
      color: "#ffffffcc",
    )
    :vase => {
      pen.line("M-60-178H60M-60-130H60M-60-14H60", color: "#3f5fae", width: 6.0)
      pen.mirrored(
        () => pen.patch(
          "M0-52Q22-80 0-108ZM2-50Q14-86 40-88Q36-56 2-50ZM2-46Q26-56 46-48Q26-32 2-46Z",
          "#3f5fae",
        )
      )
    }
  }
}
