// One leap, from the spring to the verdict.
import ./aim { Aim }
import ./body { stays_clear }
import ./cat { Cat }
import ./container { Container, Percent }
import ./room { Room }
import ./stillness { Stillness, is_half_a_second, is_near, steps_to_settle }
import ./wall { Wall }

pub type Leap {
  pub readonly cat: Cat,
  pub readonly fit: Percent? = none,
  container: Container,
  walls: List<Wall>,
  stillness: Stillness,
}
  // The fit is judged when the cat has settled, and no sooner.
  claim (@fit is not none) == is_half_a_second(@stillness.steps)

pub fn Leap.new(scene: Room, chosen: Aim) -> Leap {
  claim result.fit is none

  leaper = Cat(scene.seat(), chosen.velocity(scene.facing()))
  Leap {
    stillness: Stillness(leaper.body),
    cat: leaper,
    container: scene.container,
    walls: scene.walls(),
  }
}

pub fn Leap.step(edit self) {
  claim every obstacle in old @walls { stays_clear(old @cat.body, @cat.body, obstacle.line()) }
  claim identical(@walls, old @walls)

  // A step only counts toward settling if the cat is still where it was when the count began.
  claim @stillness.steps <= old @stillness.steps + 1
  claim if old @fit is none and @stillness.steps > 0 {
    @stillness.anchor == old @stillness.anchor and is_near(@stillness.anchor, @cat.body)
  }

  // A verdict is final.
  claim if old @fit is not none { identical(self, old self) }

  if @fit is not none { return }
  _ = @cat.step(@walls)
  @stillness.watch(@cat.body)
  if @stillness.steps >= steps_to_settle { @fit = @container.fit(@cat.body.outline()) }
}
