// One of the player's own containers.
import json { Json }
import ./design { Design }

// A shape that's removed and made again gets a new id, so nothing from before can attach to it.
// The seal repeats the shape, so that a damaged number can't pass for another shape's.
pub data Pot { id: Text, design: Design, seal: Text } where seal == design.shape.code()

pub Pot is Json

pub fn Pot.new(id: Str, design: Design) -> Pot { Pot { id, design, seal: design.shape.code() } }

// Whether these are one container, even if its name or glaze has changed.
pub fn Pot.is_same(self, other: Pot) -> Bool {
  @id == other.id and @design.shape == other.design.shape
}
