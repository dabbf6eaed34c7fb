// What's in a room, and the walls that it makes.
import ./container { Container, Side }
import ./vector { Vector }
import ./wall { Wall }

pub const width = 900.0
pub const height = 560.0
pub const floor = 510.0

// This is far out of sight, and higher than the cat can leap.
pub const ceiling = -1500.0

const hard_bounce = 0.4
const soft_bounce = 0.85

pub type Kind = table | shelf | cabinet | cupboard | fridge | bookcase | pouffe

// A solid block. The legs of a table and the brackets of a shelf are only painted behind the cat.
pub data Furniture { kind: Kind, left: F64, top: F64, right: F64, bottom: F64 }

pub fn Furniture.new(
  kind: Kind,
  left: F64,
  right: F64,
  top: F64,
  bottom: F64 = floor,
) -> Furniture {
  is_slab = kind is :table | :shelf
  Furniture { kind, left, top, right, bottom: if is_slab { top + 16.0 } else { bottom } }
}

// The walls are set in by half their thickness, so that the block is as large as it's drawn.
fn Furniture.walls(self) -> List<Wall> {
  inset = wall.thickness / 2.0
  corners = around_box(@left + inset, @top + inset, @right - inset, @bottom - inset)
  wall.along(corners, springiness: if @kind == :pouffe { soft_bounce } else { hard_bounce })
}

fn around_box(left: F64, top: F64, right: F64, bottom: F64) -> List<Vector> {
  [
    Vector(left, top),
    Vector(right, top),
    Vector(right, bottom),
    Vector(left, bottom),
    Vector(left, top),
  ]
}

// `perch` is the spot on the floor or the furniture that the cat leaps from.
pub data Room { perch: Vector, container: Container, furniture: List<Furniture> = [] }

pub spec fn has_every_side(walls: [Wall], vessel: Container) -> Bool {
  every side: Side {
    if vessel.line_of(side) is some(line) {
      any each in walls { each.line() == line }
    }
  }
}

pub fn Room.walls(self) -> List<Wall> {
  claim has_every_side(result, @container)

  outset = wall.thickness / 2.0
  wall.along(around_box(-outset, ceiling, width + outset, floor + outset), springiness: hard_bounce)
    + wall.along(@container.outline())
    + @furniture.flat_map(piece => piece.walls())
}

// Where the cat's skin is, with its fur between it and the perch.
pub fn Room.seat(self) -> Vector {
  @perch - Vector(0.0, wall.clearance - wall.thickness / 2.0 + 0.5)
}

// This is 1 if the container is to the cat's right, and otherwise -1.
pub fn Room.facing(self) -> F64 {
  if @container.rim().left > @perch.x { 1.0 } else { -1.0 }
}
