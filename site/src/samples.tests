// Portraits for tests that don't need a real leap.
import ./aim { Aim }
import ./album { Portrait, Success }
import ./level { Level }
import ./vector { Vector }

// A small block stands in for the cat, and is dipped into the container as far as its label says.
pub fn block_portrait(place: Level, fit: Success, chosen: Aim = Aim {}) -> Portrait {
  corner = place.room().container.rim().middle() + Vector(-20.0, F64(fit) / 2.0 - 50.0)
  path = [Vector {}, Vector(40.0, 0.0), Vector(40.0, 50.0), Vector(0.0, 50.0), Vector {}]
  ring = List.filled_by(56, i => {
    (corner + path[i / 14].toward(path[i / 14 + 1], F64(i % 14) / 14.0)).nearest_spot()
  })

  Portrait { fit, aim: chosen, ring }
}
