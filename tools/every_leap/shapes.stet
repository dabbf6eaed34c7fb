// A sample of the shapes that a player can make, of which there are far too many to try.
import random
import /site/src/shape { Measure, Shape }

// Each shape whose six numbers are all at one end of their range or the other.
pub fn extremes() -> List<Shape> {
  List.filled_by(64, ends => {
    shape_of(Measure.all.map(part => [part.least, part.most][(ends >> Int(part)) & 1]))
  })
}

expect Set.of(extremes()).size == 64

// These are the same on every run.
pub fn drawn(count: Size) -> List<Shape> {
  var dice = random.new(11)
  List.filled_by(count, _ => {
    shape_of(Measure.all.map(part => part.least + dice.below(part.most - part.least + 1)))
  })
}

fn shape_of(numbers: [Int]) -> Shape { Shape.of(numbers) else panic("each number is in its range") }
