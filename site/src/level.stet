// The containers of the house, in the order that they're offered.
import ./container { Percent }
import ./room { Room }
import ./rooms

// `goal` is a fit at or near the best that's possible, and earns a gold frame. Saved portraits are
// filed under these cases' names, so renaming one would lose its portrait.
pub table Level | title: Str       | goal: Percent | hint: Str {
  parcel        | "Delivery box"   | 100           | "It came with something in it. That no longer matters."
  bowl          | "Mixing bowl"    | 77            | "Add one cat, and leave it to rise."
  fishbowl      | "Fishbowl"       | 100           | "The fish has moved out. Come down hard on the opening."
  mug           | "Your mug"       | 59            | "Not all of the cat will fit. The cat doesn't mind."
  jar           | "Spaghetti jar"  | 100           | "A cat only oozes until it falls asleep, so arrive fast."
  flowerpot     | "Flowerpot"      | 84            | "The bookcase is in the way. The far wall may help."
  saucepan      | "Saucepan"       | 76            | "That gap is narrower than a cat. So what?"
  boot          | "Rain boot"      | 90            | "There's room in the toe, if you can get down there."
  glass         | "Cocktail glass" | 66            | "Shaken, not stirred. Mind the cupboards."
  carton        | "Milk carton"    | 90            | "The footstool is very springy."
  decanter      | "Decanter"       | 100           | "A gentle cat is only a cork. Speed gets it down the neck."
  vase          | "The good vase"  | 100           | "It's priceless, and narrow. Drop in from a great height."
}

pub fn Level.room(self) -> Room {
  match self {
    :parcel => rooms.parcel
    :bowl => rooms.bowl
    :fishbowl => rooms.fishbowl
    :mug => rooms.mug
    :jar => rooms.jar
    :flowerpot => rooms.flowerpot
    :saucepan => rooms.saucepan
    :boot => rooms.boot
    :glass => rooms.glass
    :carton => rooms.carton
    :decanter => rooms.decanter
    :vase => rooms.vase
  }
}

pub fn Level.next(self) -> Level? { Level.all.get(Int(self) + 1) }
