// The six numbers that make one of the player's own containers.
import json { Json }
import ./container { Container }
import ./level { Level }
import ./room { Room }

pub type Height = Int where 80 <= it <= 240
pub type Width = Int where 50 <= it <= 220

// The widths are evenly spaced, from the rim to the base.
pub data Shape { height: Height, widths: [Width; 5] } where widths[0] >= 70

pub Shape is Json

// These are in the order of `Shape.numbers`.
pub table Measure | title: Str     | least: Int | most: Int {
  height          | "Height"       | 80         | 240
  rim             | "Rim width"    | 70         | 220
  upper           | "Upper width"  | 50         | 220
  middle          | "Middle width" | 50         | 220
  lower           | "Lower width"  | 50         | 220
  base            | "Base width"   | 50         | 220
}

// The height, and then the widths.
pub fn Shape.numbers(self) -> List<Int> {
  [@height, @widths[0], @widths[1], @widths[2], @widths[3], @widths[4]]
}

// Returns none unless these are just the numbers of a shape. None is ever adjusted to fit.
pub fn Shape.of(numbers: [Int]) -> Shape? {
  claim if result is some(shape) { shape.numbers() == numbers }
  claim (result is not none)
    == (numbers.size == 6
      and 80 <= numbers[0] <= 240
      and 70 <= numbers[1] <= 220
      and every i in 2..6 { 50 <= numbers[i] <= 220 })

  [height, rim, upper, middle, lower, base] = numbers else return none
  if rim < Measure.rim.least { return none }
  Shape {
    height: try Height.of(height),
    widths: [
      try Width.of(rim),
      try Width.of(upper),
      try Width.of(middle),
      try Width.of(lower),
      try Width.of(base),
    ],
  }
}

// The numbers as one word, such as "200-160-60-60-160-200".
pub fn Shape.code(self) -> Text { @numbers().map(number => "{number}").join("-") }

// Only a shape's own code is read, so a number that's skipped or oddly written spoils it.
pub fn Shape.from_code(code: Str) -> Shape? {
  claim if result is some(shape) { shape.code() == code }

  shape = try Shape.of(code.split('-').list().filter_map(word => word.to_int()))
  if shape.code() == code { shape } else { none }
}

// A shape has no room of its own, so it borrows this level's, and stands where that container does.
// Saved portraits were taken there and are measured again as they're read, so it has to stay.
pub const host = Level.decanter
const host_room = host.room()

// The container before its sides are rounded.
pub fn Shape.profile(self) -> Container {
  foot = host_room.container.bottom().middle()
  Container.turned(
    foot.x,
    List.filled_by(5, i => (foot.y - F64(@height) * F64(4 - i) / 4.0, F64(@widths[i]))),
  )
}

// Saved portraits are measured again as they're read, so changing this would change players' bests.
pub fn Shape.room(self) -> Room { Room { ..host_room, container: @profile().rounded() } }
