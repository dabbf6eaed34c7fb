import ../room { Furniture, floor }
import ../vector { Vector }
import ./pen { Pen, ink }

const oak = "#c98f5a"
const shadowed_oak = "#b9946f"

const spines: List<Text> = [
  "#d9695f", "#f0c566", "#6fa3a0", "#f4ead5", "#7d8fc0", "#9dbb7c", "#c987a6",
]

// Each piece is drawn from its top left corner.
pub fn paint(pen: Pen, piece: Furniture) {
  (width, height) = (piece.right - piece.left, piece.bottom - piece.top)
  pen.at(Vector(piece.left, piece.top), () => match piece.kind {
    :table => table_on_legs(pen, width, height, floor - piece.top)
    :shelf => shelf(pen, width, height)
    :cabinet => cabinet(pen, width, height)
    :cupboard => doors(pen, width, height, height - 30.0)
    :fridge => fridge(pen, width, height)
    :bookcase => bookcase(pen, width, height)
    :pouffe => pouffe(pen, width, height)
  })
}

fn table_on_legs(pen: Pen, width: F64, height: F64, drop: F64) {
  for x in [20.0, width - 36.0] { pen.patch("M{x} 0h16l-4 {drop}h-8Z", shadowed_oak) }
  pen.rectangle(24.0, 0.0, width - 48.0, 30.0, shadowed_oak)
  pen.block(0.0, 0.0, width, height, oak)
}

fn shelf(pen: Pen, width: F64, height: F64) {
  for x in [26.0, width - 40.0] { pen.patch("M{x} 0h14v32q0 16-7 20q-7-4-7-20Z", shadowed_oak) }
  pen.block(0.0, 0.0, width, height, oak)
}

fn cabinet(pen: Pen, width: F64, height: F64) {
  doors(pen, width, height, 44.0)
  pen.block(0.0, 0.0, width, 14.0, oak)
}

fn doors(pen: Pen, width: F64, height: F64, knob_y: F64) {
  pen.block(0.0, 0.0, width, height, "#6f9f9a")
  count = (width / 100.0).to_int_clamped(low: 1, high: 9)
  each_width = (width - 10.0) / F64(count)
  for door in 0..count {
    x = 10.0 + F64(door) * each_width
    pen.rectangle(x, 24.0, each_width - 10.0, height - 35.0, "#83b2ac")
    pen.dot(if door % 2 == 0 { x + each_width - 22.0 } else { x + 12.0 }, knob_y, 4.5, "#f4dc9c")
  }
}

fn fridge(pen: Pen, width: F64, height: F64) {
  pen.block(0.0, 0.0, width, height, "#f7f3e8", radius: 8.0)
  pen.line("M0 84H{width}")
  pen.line("M18 34v32M18 104v52", color: "#a9adb0", width: 7.0)
  pen.at(Vector(width * 0.6, 150.0), turn: 0.08, () => {
    pen.rectangle(-32.0, -28.0, 64.0, 60.0, "#fbe58f")
    pen.dot(0.0, -27.0, 5.0, "#d9695f")
    pen.write("cat HAS", 0.0, 0.0, 13.0, ink)
    pen.write("been fed", 0.0, 17.0, 13.0, ink)
  })
}

fn bookcase(pen: Pen, width: F64, height: F64) {
  pen.block(0.0, 0.0, width, height, oak)
  pitch = (height - 10.0) / 4.0
  for row in 0..4 {
    base = F64(row + 1) * pitch
    pen.rectangle(10.0, base - pitch + 10.0, width - 20.0, pitch - 10.0, "#7a5236")
    for book in 0..((width - 24.0) / 15.0).to_int_clamped(low: 0, high: 60) - row % 3 {
      (x, tall) = (13.0 + F64(book) * 15.0, 36.0 + F64((book * 7 + row * 5) % 15))
      pen.rectangle(x, base - tall, 13.5, tall, spines[(book * 3 + row * 2) % spines.size])
      pen.rectangle(x, base - tall + 7.0, 13.5, 3.0, "#ffffff66")
    }
  }
}

fn pouffe(pen: Pen, width: F64, height: F64) {
  pen.block(2.0, 20.0, width - 4.0, height - 20.0, "#b9526a", radius: 8.0)
  pen.block(0.0, 0.0, width, 34.0, "#de7189", radius: 11.0)
  for button in 1..=5 {
    x = width * F64(button) / 6.0
    pen.line("M{x - 9.0} 10l18 14m0-14l-18 14", color: "#c95d76", width: 2.0)
    pen.dot(x, 17.0, 3.5, "#9c3f57")
  }
}
