// What's in the workshop's fields, which needn't make a container yet.
import ./design { Design, Glaze, name_from }
import ./shape { Measure, Shape }

// `shape` is for the picture, and has the latest allowed value of each number.
pub type Draft {
  pub readonly shape: Shape,
  typed: List<Text>,
  pub name: Text = "",
  pub glaze: Glaze = :celadon,
}

pub fn Draft.new(start: Shape = Shape { height: 160, widths: [130, 90, 140, 160, 110] }) -> Draft {
  Draft { shape: start, typed: start.numbers().map(number => "{number}") }
}

pub fn Draft.of(design: Design) -> Draft {
  Draft { ..Draft(start: design.shape), name: design.name, glaze: design.glaze }
}

pub fn Draft.field(self, part: Measure) -> Str { @typed[Int(part)] }

pub fn Draft.set_field(edit self, part: Measure, text: Str) {
  @typed[Int(part)] = text
  var numbers = @shape.numbers()
  numbers[Int(part)] = text.to_int() else return
  @shape = Shape.of(numbers) else return
}

pub type Flaw = number(Measure) | name

// A number that isn't allowed is never swapped for the one in the picture.
pub fn Draft.finished(self) -> Design fails Flaw {
  for part in Measure.all {
    if @field(part).to_int() != @shape.numbers()[Int(part)] { fail Flaw.number(part) }
  }

  Design { shape: @shape, name: name_from(@name) else fail Flaw.name, glaze: @glaze }
}
