// Portraits and pots for tests that don't need a real leap or the workshop.
import ./aim { Aim }
import ./body { Body }
import ./design { Design, Name }
import ./hung_portrait { HungPortrait }
import ./level { Level }
import ./place { Place }
import ./portrait { Portrait, Success }
import ./pot { Pot }
import ./room { Room }
import ./shape { Shape }
import ./shelf { Shelf }
import ./vector { Vector }

// A small block stands in for the cat, and is dipped into the container as far as its label says.
pub fn block_portrait(level: Level, fit: Success, aim: Aim = Aim {}) -> Portrait {
  block_in(level.room(), fit, aim)
}

pub fn pot_portrait(pot: Pot, fit: Success) -> Portrait {
  block_in(pot.design.shape.room(), fit, Aim { angle: 11, power: 22 })
}

fn block_in(room: Room, fit: Success, aim: Aim) -> Portrait {
  corner = room.container.rim().middle() + Vector(-20.0, F64(fit) / 2.0 - 50.0)
  path = [Vector {}, Vector(40.0, 0.0), Vector(40.0, 50.0), Vector(0.0, 50.0), Vector {}]
  ring = List.filled_by(56, i => {
    (corner + path[i / 14].toward(path[i / 14 + 1], F64(i % 14) / 14.0)).nearest_spot()
  })

  Portrait { fit, aim, ring }
}

// A whole cat that's sunk into the container's mouth.
pub fn sunk_in(room: Room, depth: F64) -> Portrait {
  sunk = Body.sitting(room.container.rim().middle() + Vector(0.0, depth))
  Portrait { fit: Success(room.container.fit(sunk.outline())), aim: Aim {}, ring: sunk.ring }
}

// A whole cat that's low in its container, as another tab would have hung it.
pub fn low_cat_for(place: Place) -> HungPortrait {
  HungPortrait { portrait: sunk_in(place.room(), 20.0), best: 100 }
}

pub fn pot_of(name: Str, numbers: [Int]) -> Pot {
  shape = Shape.of(numbers) else panic("a sample has a real shape")
  Pot("id of {shape.code()}", Design { shape, name: Name(name), glaze: :plum })
}

pub const crate = pot_of("Crate", [160, 140, 140, 140, 140, 140])
pub const hourglass = pot_of("Hourglass", [200, 160, 60, 60, 160, 200])
pub const cup = pot_of("Cup", [80, 100, 100, 100, 100, 100])

pub fn numbers_of(pot: Pot) -> List<Int> { pot.design.shape.numbers() }

// Each of these has a shape of its own, which no other sample has.
pub fn jar(number: Int) -> Pot { pot_of("Jar {number}", [100 + number, 90, 90, 90, 90, 90]) }

// A fit of 0 is a pot with no best.
pub fn shelf_with(fits: [(Pot, Int)]) -> Shelf {
  var shelf = Shelf()
  for (pot, fit) in fits {
    expect shelf.add(pot) == :added
    if fit > 0 { _ = shelf.offer(pot, pot_portrait(pot, Success(fit))) }
  }

  shelf
}
