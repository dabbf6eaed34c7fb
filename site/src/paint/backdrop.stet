// The wallpaper, the floor and what hangs on the wall. The cat can't touch any of it, so it's all
// drawn without ink.
import ../level { Level }
import ../room { floor, height, width }
import ../vector { Vector }
import ./pen { Pen }

type Pattern = stripes | tiles | sprigs

table Decor | pattern: Pattern | paper: Str | print: Str | trim: Str | sky: Str {
  hall      | :stripes         | "#d5e4cb"  | "#cadcbf"  | "#a9c4a0" | "#bfe3f2"
  kitchen   | :tiles           | "#d8eaee"  | "#c6dfe6"  | "#9fc5d1" | "#a9d8f0"
  parlor    | :sprigs          | "#e6dcec"  | "#d7c9e2"  | "#b9a5cc" | "#ffd9b0"
  evening   | :sprigs          | "#8fa9bd"  | "#9db6c8"  | "#6d89a3" | "#35456e"
}

type Ornament = clock | fish_print | lamp

// The numbers are how far across the room the window and the ornament are.
table dressing(level: Level) -> (Decor, F64, Ornament, F64) {
  :parcel    => (:hall, 430.0, :fish_print, 740.0)
  :bowl      => (:kitchen, 300.0, :lamp, 660.0)
  :fishbowl  => (:parlor, 300.0, :fish_print, 780.0)
  :mug       => (:hall, 520.0, :clock, 780.0)
  :jar       => (:kitchen, 450.0, :clock, 770.0)
  :flowerpot => (:hall, 220.0, :lamp, 780.0)
  :saucepan  => (:kitchen, 720.0, :clock, 290.0)
  :boot      => (:hall, 460.0, :fish_print, 160.0)
  :glass     => (:evening, 240.0, :clock, 70.0)
  :carton    => (:kitchen, 720.0, :clock, 300.0)
  :decanter  => (:evening, 440.0, :lamp, 760.0)
  :vase      => (:parlor, 500.0, :fish_print, 120.0)
}

pub fn paint(pen: Pen, level: Level) {
  (decor, window_x, ornament, ornament_x) = dressing(level)
  wallpaper(pen, decor)
  floorboards(pen, decor)
  pen.at(Vector(window_x, 70.0), () => curtained_window(pen, decor))
  pen.at(Vector(ornament_x, 120.0), () => match ornament {
    :clock => clock(pen, decor)
    :fish_print => fish_print(pen, decor)
    :lamp => lamp(pen, decor)
  })
}

const cream = "#fbf6ea"

fn wallpaper(pen: Pen, decor: Decor) {
  pen.rectangle(0.0, 0.0, width, floor, decor.paper)
  for column in 0..=15 {
    x = F64(column) * 60.0
    match decor.pattern {
      :stripes => pen.rectangle(x + 15.0, 0.0, 30.0, floor, decor.print)
      :tiles => {
        pen.rectangle(x - 1.0, 0.0, 2.0, floor, decor.print)
        pen.rectangle(0.0, x + 8.0, width, 2.0, decor.print)
      }
      :sprigs => {
        sprigs = List.filled_by(
          9,
          row => "M{x} {row * 60 + column % 2 * 30}q-9-3-8-12q8 2 8 12q0-10 8-12q1 9-8 12",
        )
        pen.patch(sprigs.join(""), decor.print)
      }
    }
  }
}

fn floorboards(pen: Pen, decor: Decor) {
  pen.rectangle(0.0, floor - 30.0, width, 30.0, decor.trim)
  pen.rectangle(0.0, floor - 30.0, width, 5.0, "#ffffff66")
  pen.rectangle(0.0, floor, width, height - floor, "#c99a6b")
  for row in 0..3 {
    y = floor + F64(row) * 17.0
    pen.rectangle(0.0, y, width, 1.5, "#b18254")
    for board in 0..5 {
      pen.rectangle(F64(board * 190 + row * 63 + 20), y, 1.5, 17.0, "#b18254")
    }
  }

  pen.line("M0 {floor + 1.0}H{width}")
}

fn curtained_window(pen: Pen, decor: Decor) {
  pen.patch("M-70 160H70L190 440H-10Z", "#fffbe026")
  pen.rectangle(-78.0, 0.0, 156.0, 164.0, cream)
  pen.rectangle(-70.0, 8.0, 140.0, 148.0, decor.sky)
  pen.dot(26.0, 44.0, 15.0, "#fff6cf")
  pen.patch("M-52 70a10 10 0 0 1 8-16a13 13 0 0 1 25 2a7 7 0 0 1 2 14Z", "#ffffff99")
  pen.patch("M-70 156V128Q-36 100 0 130Q36 108 70 122V156Z", "#6ea58788")
  pen.line("M0 6V158M-72 84H72M-86 164H86", color: cream, width: 6.0)
  pen.mirrored(() => {
    pen.patch("M46-8H100V186H76Q78 140 88 116Q52 80 46-8Z", decor.trim)
    pen.line("M66 0Q70 70 92 112M84 0Q84 60 95 104", color: "#ffffff44")
    pen.line("M0-8H108", color: "#b99b7c", width: 6.0)
  })
}

fn clock(pen: Pen, decor: Decor) {
  pen.dot(0.0, 0.0, 36.0, decor.trim)
  pen.dot(0.0, 0.0, 29.0, cream)
  pen.line("M0-25v3M0 25v-3M25 0h-3M-25 0h3M0-17V0L7 11", color: "#8d8f99", width: 3.0)
}

fn fish_print(pen: Pen, decor: Decor) {
  pen.line("M-28-36L0-58L28-36", color: decor.trim, width: 2.0)
  pen.rectangle(-52.0, -38.0, 104.0, 76.0, "#cfb08a")
  pen.rectangle(-45.0, -31.0, 90.0, 62.0, cream)
  pen.patch("M-30 0Q-8-26 16-3L31-14V14L16 3Q-8 26-30 0Z", "#8db7c9")
  pen.dot(-18.0, -2.0, 2.2, cream)
}

fn lamp(pen: Pen, decor: Decor) {
  pen.patch("M-40-20H40L150 390H-150Z", "#fff6cf2e")
  pen.line("M0-120V-50", color: decor.trim, width: 3.0)
  pen.dot(0.0, -19.0, 12.0, "#fff6cf")
  pen.patch("M-44-20Q-40-56 0-58Q40-56 44-20Z", "#e9c98a")
}
