// How the cat moves. It's a drop of liquid whose skin is taut and bouncy while it's alert, and goes
// slack as it relaxes.
import ./body { Body, point_count, stays_clear }
import ./polygon
import ./squeeze { Index, Particle, next, previous }
import ./vector { Vector }
import ./wall { Wall }

// Every step is the same length, so the same leap ends the same way on any screen.
pub const steps_a_second = 480
pub const step_seconds = 1.0 / F64(steps_a_second)
pub const gravity = 1000.0

// The skin pulls each point toward its neighbors by `tension`. `viscosity` slows its wobble, and
// `drag` slows what touches a wall.
data Muscle { tension: F64, viscosity: F64, drag: F64 }
Muscle is vector

const alert = Muscle { tension: 7500.0, viscosity: 1.2, drag: 1.0 }
const liquid = Muscle { tension: 1400.0, viscosity: 50.0, drag: 60.0 }

// These count the time that the cat has spent lying on something.
const liquid_after_seconds = 1.2
const asleep_after_seconds = 3.2

// Skin that lies on a wall may lift a little off it from one step to the next.
const lying_range = wall.clearance + 1.0

// At this speed a cat wakes up again, and bounces off what it hits.
pub const startling_speed = 260.0

// How quickly its insides slow to the skin's speed, and how heavy they are beside the skin.
const surge_rate = 6.0
const surge_weight = 0.9

// This evens out the speeds of neighboring points, which keeps the skin from rippling.
const smoothing = 60.0

pub type Cat {
  pub readonly body: Body,
  velocities: List<Vector>,
  // The velocity of its insides, which go on moving for a moment after the skin has hit something.
  surge: Vector,
  rest_seconds: F64 = 0.0,
  // The velocity that it will spring back with, once it has finished squashing.
  rebound: Vector = Vector {},
  pub readonly is_touching: Bool = false,
  is_supported: Bool = false,
}

pub fn Cat.new(seat: Vector, velocity: Vector) -> Cat {
  Cat { body: Body.sitting(seat), velocities: List.filled(point_count, velocity), surge: velocity }
}

pub fn Cat.velocity(self) -> Vector { polygon.average(@velocities) }

// This goes from 0 when the cat is alert to 1 when it's liquid.
pub fn Cat.relaxation(self) -> F64 { min(@rest_seconds / liquid_after_seconds, 1.0) }

// This goes from 0 when the cat is liquid to 1 when it's asleep, and has stopped oozing.
pub fn Cat.drowsiness(self) -> F64 {
  ((@rest_seconds - liquid_after_seconds) / (asleep_after_seconds - liquid_after_seconds)).clamp(
    0.0,
    1.0,
  )
}

fn Cat.muscle(self) -> Muscle { alert + (liquid - alert) * @relaxation().powi(2) }

// Returns false if the move would have broken one of the body's rules. The cat then stops dead.
pub fn Cat.step(edit self, walls: [Wall]) -> Bool {
  claim every obstacle in walls { stays_clear(old @body, @body, obstacle.line()) }
  claim result == (old @drowsiness() == 1.0 or Body.move_to returned true)
  claim result or @body == old @body

  if @drowsiness() == 1.0 { return true }
  outline = @body.outline()
  @accelerate(outline)
  var skin = List.filled_by(point_count, i => Particle {
    start: outline[i],
    position: outline[i] + @velocities[i] * step_seconds,
  })

  middle = polygon.average(outline)
  nearby = wall.near(walls, outline, squeeze.contact_range)
  squeeze.solve(edit skin, nearby.map(each => each.as_met_from(middle)))

  proposal = Body.of(skin.map(particle => particle.position.nearest_spot()))
  if proposal is some(moved) and @body.move_to(moved, walls.map(each => each.line())) {
    @follow(skin)

    // Sleep would leave a toppling cat hanging in the air, so it stays awake until it has landed.
    if @drowsiness() > 0.0 and is_toppling(@body.outline(), nearby) {
      @rest_seconds = liquid_after_seconds
    }

    return true
  }

  @velocities.fill(Vector {})
  false
}

// Whether the skin that lies on a wall is all to one side of the cat's center of weight.
fn is_toppling(outline: [Vector], walls: [Wall]) -> Bool {
  center = polygon.centroid(outline)
  var is_held_left = false, is_held_right = false
  for link in wall.along(outline + [outline[0]]) {
    nearby = wall.near(walls, [link.from, link.to], lying_range)
    if not nearby.any(each => each.is_near(link, lying_range)) { continue }
    if min(link.from.x, link.to.x) <= center.x { is_held_left = true }
    if max(link.from.x, link.to.x) >= center.x { is_held_right = true }
  }

  is_held_left != is_held_right
}

fn Cat.accelerate(edit self, outline: [Vector]) {
  muscle = @muscle()
  (middle, drift) = (polygon.average(outline), @velocity())
  slosh = (@surge - drift) * surge_rate
  @surge += (Vector(0.0, if @is_supported { 0.0 } else { gravity }) - slosh) * step_seconds

  // A solid's weight pulls every point down, but a liquid's weight acts as pressure.
  solid_weight = Vector(0.0, gravity * (1.0 - @relaxation()))
  liquid_weight = Vector(0.0, gravity * @relaxation()) + slosh * surge_weight
  liveliness = if @is_supported { 1.0 - @drowsiness().powi(8) } else { 1.0 }
  before = copy @velocities
  for i in 0..point_count {
    pull = bend(outline, i) * muscle.tension
    damping = (drift - before[i]) * muscle.viscosity + bend(before, i) * smoothing
    weight = solid_weight + pressure(outline, i, middle, liquid_weight)
    @velocities[i] = (before[i] + (pull + damping + weight) * step_seconds) * liveliness
  }
}

// How a point's two neighbors differ from it, taken together.
fn bend(values: [Vector], i: Index) -> Vector {
  values[next(i)] + values[previous(i)] - values[i] * 2.0
}

// Liquid presses outward, and harder with depth. Over the whole skin, this averages to `weight`.
fn pressure(outline: [Vector], i: Index, middle: Vector, weight: Vector) -> Vector {
  (behind, ahead) = (outline[previous(i)], outline[next(i)])
  head = ((behind + outline[i] + ahead) / 3.0 - middle).dot(weight)
  (ahead - behind).turned_left() * (head * F64(point_count) / F64(2 * body.area))
}

// Takes up the speeds that the skin really moved at.
fn Cat.follow(edit self, skin: [Particle]) {
  slip = 1.0 - @muscle().drag * step_seconds
  for i, particle in skin {
    velocity = (particle.position - particle.start) / step_seconds
    @velocities[i] = if particle.is_touching() { velocity * slip } else { velocity }
  }

  @is_touching = skin.any(particle => particle.is_touching())
  @is_supported = skin.sum(particle => particle.push.y) < -0.01
  @bounce(skin)
  if @velocity().length() > startling_speed {
    @rest_seconds *= 1.0 - 6.0 * step_seconds
  } else if @is_supported {
    @rest_seconds += step_seconds
  }
}

// Lets the cat squash against what it has hit, and then throws it back with some of its speed.
fn Cat.bounce(edit self, skin: [Particle]) {
  var push = Vector {}, springiness = 0.0
  for particle in skin {
    if particle.springiness == 0.0 { continue }
    push += particle.push
    springiness = max(springiness, particle.springiness)
  }

  approach = -@velocity().dot(push.with_length(1.0))
  if springiness == 0.0 {
    @rebound = Vector {}
  } else if approach <= startling_speed {
    @spring_back()
  } else if approach * springiness > @rebound.length() {
    @rebound = push.with_length(approach * springiness)
  }
}

fn Cat.spring_back(edit self) {
  if @rebound == Vector {} { return }
  way = @rebound.with_length(1.0)
  kick = @rebound - way * @velocity().dot(way)
  for edit velocity in @velocities { velocity += kick }
  @surge = @velocity()
  @rebound = Vector {}
}
