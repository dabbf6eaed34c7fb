// One leap, from the spring to the verdict.
import ./aim { Aim }
import ./body { stays_clear }
import ./cat { Cat }
import ./container { Container, Percent, Side }
import ./room { Room, has_every_side }
import ./stillness { Stillness, is_half_a_second, is_near, steps_to_settle }
import ./wall { Wall }

pub type Leap {
  pub readonly cat: Cat,
  pub readonly fit: Percent? = none,
  pub readonly container: Container,
  pub readonly walls: List<Wall>,
  stillness: Stillness,
}
  // The fit is judged when the cat has settled, and no sooner.
  claim (@fit is not none) == is_half_a_second(@stillness.steps)
  // A step only counts toward settling if the cat is still where it was when the count began.
  claim is_near(@stillness.anchor, @cat.body)
  claim if @stillness.steps == 0 { @stillness.anchor == @cat.body }
  claim every method { @stillness.steps <= old @stillness.steps + 1 }
  claim every method {
    @stillness.steps == 0 or @stillness.anchor == old @stillness.anchor
  }
  // A verdict is final.
  claim every method { old @fit is none or identical(self, old self) }
  // It's the measure of the cat as it lies, in the container whose sides are among the walls.
  claim if @fit is some(fit) { fit == @container.fit(@cat.body.outline()) }
  claim has_every_side(@walls, @container)
  claim every method {
    identical(@walls, old @walls) and identical(@container, old @container)
  }
  // The cat never passes through a wall, or through a side of the container that it's measured in.
  claim every method {
    every obstacle in @walls { stays_clear(old @cat.body, @cat.body, obstacle.line()) }
  }
  claim every method {
    every side: Side {
      if @container.line_of(side) is some(line) { stays_clear(old @cat.body, @cat.body, line) }
    }
  }

pub fn Leap.new(room: Room, aim: Aim) -> Leap {
  claim result.fit is none
  claim identical(result.container, room.container) and identical(result.walls, room.walls())
  claim result.stillness.steps == 0

  leaper = Cat(room.seat(), aim.velocity(room.facing()))
  Leap {
    stillness: Stillness(leaper.body),
    cat: leaper,
    container: room.container,
    walls: room.walls(),
  }
}

// Returns false if the cat's move was refused.
pub fn Leap.step(edit self) -> Bool {
  // A cat that's stuck hasn't settled, so a refused move starts the count again.
  claim Cat.step.calls.size == if old @fit is none { 1 } else { 0 }
  claim result == not Cat.step returned false
  claim result or @stillness.steps == 0

  // Any other step that leaves the cat near does count, so a cat at rest gets its verdict.
  claim if old @fit is none and result and is_near(old @stillness.anchor, @cat.body) {
    @stillness.steps == old @stillness.steps + 1
  }

  if @fit is not none { return true }
  if not @cat.step(@walls) {
    @stillness = Stillness(@cat.body)
    return false
  }

  @stillness.watch(@cat.body)
  if @stillness.steps >= steps_to_settle { @fit = @container.fit(@cat.body.outline()) }
  true
}
