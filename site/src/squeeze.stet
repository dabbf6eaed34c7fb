// Takes the positions that the skin is heading for, and nudges them until they make a possible
// cat. This is position-based dynamics.
import ./body { point_count }
import ./polygon
import ./vector { Vector }
import ./wall { Wall, clearance }

// No point moves as far as a wall's clearance in one step, so none can come out on the wrong side.
const longest_move = 4.0

// These leave some room inside the limits that `Body` sets.
const longest_link = 19.0
const area_tolerance = 12.0

const shortest_link = 3.0
const thinnest_part = 16.0
const friction = 0.16
const fewest_rounds = 2
const most_rounds = 30

// A wall that's further than this from every point can't be touched in one step.
pub const contact_range = clearance + longest_move + longest_link / 2.0

pub type Index = Int where 0 <= it < point_count

pub data Particle {
  start: Vector,
  position: Vector,
  // The sum of all that walls have pushed it by in this step.
  push: Vector = Vector {},
  springiness: F64 = 0.0,
}

pub fn Particle.is_touching(self) -> Bool { @push.x != 0.0 or @push.y != 0.0 }

pub fn next(i: Index) -> Index {
  if i == point_count - 1 { 0 } else { i + 1 }
}

pub fn previous(i: Index) -> Index {
  if i == 0 { point_count - 1 } else { i - 1 }
}

pub fn solve(edit skin: List<Particle>, walls: [Wall]) {
  contacts = possible_contacts(skin, walls)
  folds = possible_folds(skin)
  for round in 1..=most_rounds {
    restore_area(edit skin)
    for i in 0..point_count {
      shorten_link(edit skin, i)
      blunt_crease(edit skin, i)
    }

    for (i, j) in folds { hold_apart(edit skin, i, j) }
    for edit particle in skin { particle.limit_move() }
    for (i, w) in contacts {
      skin[i].leave(walls[w])
      bend_around(edit skin, i, walls[w].from)
      bend_around(edit skin, i, walls[w].to)
    }

    if round >= fewest_rounds and missing_area(skin).abs() < area_tolerance { return }
  }
}

// Each pair is a link and a wall that are near enough to touch.
fn possible_contacts(skin: [Particle], walls: [Wall]) -> List<(Int, Int)> {
  var pairs = List<(Int, Int)>()
  for i, particle in skin {
    middle = particle.start.toward(skin[next(i)].start, 0.5)
    (low, high) = (middle - contact_range, middle + contact_range)
    for w, each in walls {
      if each.overlaps(low, high) { pairs.push((i, w)) }
    }
  }

  pairs
}

// Each pair is two points that may come too close together in this step.
fn possible_folds(skin: [Particle]) -> List<(Int, Int)> {
  var pairs = List<(Int, Int)>()
  for i in 0..point_count {
    for j in i + 1..point_count {
      range = least_distance(i, j) + 2.0 * longest_move
      gap = skin[j].start - skin[i].start
      if gap.dot(gap) < range * range { pairs.push((i, j)) }
    }
  }

  pairs
}

// Points that are neighbors along the skin may be closer than those on opposite sides of a fold.
fn least_distance(i: Index, j: Index) -> F64 {
  links_between = min(j - i, point_count - (j - i))
  min(F64(links_between) * shortest_link, thinnest_part)
}

fn missing_area(skin: [Particle]) -> F64 {
  F64(body.area) - polygon.area(skin.map(particle => particle.position))
}

// Swells or shrinks the cat. Skin that's pressed on a wall has nowhere to go, so it does less.
fn restore_area(edit skin: List<Particle>) {
  var moves = List<Vector>(), gain = 0.0
  for i, particle in skin {
    outward = (skin[next(i)].position - skin[previous(i)].position).turned_left() / 2.0
    freedom = if particle.is_touching() { 0.3 } else { 1.0 }
    moves.push(outward * freedom)
    gain += outward.dot(outward) * freedom
  }

  pressure = missing_area(skin) / gain
  for i, move in moves { skin[i].position += move * pressure }
}

fn shorten_link(edit skin: List<Particle>, i: Index) {
  gap = skin[next(i)].position - skin[i].position
  if gap.dot(gap) > longest_link * longest_link {
    set_distance(edit skin, i, next(i), longest_link)
  }
}

// Skin that turns by more than a right angle at one point is about to fold through itself.
fn blunt_crease(edit skin: List<Particle>, i: Index) {
  (behind, point, ahead) = (skin[previous(i)].position, skin[i].position, skin[next(i)].position)
  if (point - behind).dot(ahead - point) < 0.0 {
    skin[i].position = point.toward(behind.toward(ahead, 0.5), 0.5)
  }
}

fn hold_apart(edit skin: List<Particle>, i: Index, j: Index) {
  gap = skin[j].position - skin[i].position
  least = least_distance(i, j)
  if gap.dot(gap) < least * least { set_distance(edit skin, i, j, least) }
}

fn set_distance(edit skin: List<Particle>, i: Index, j: Index, distance: F64) {
  gap = skin[j].position - skin[i].position
  half = (gap - gap.with_length(distance)) / 2.0
  skin[i].position += half
  skin[j].position -= half
}

fn Particle.limit_move(edit self) {
  move = @position - @start
  if move.dot(move) > longest_move * longest_move {
    @position = @start + move.with_length(longest_move)
  }
}

// Pushes a point out of a wall. The harder it was pressed in, the less it slides.
fn Particle.leave(edit self, obstacle: Wall) {
  push = push_out(obstacle.offset_to(@position)) else return
  sideways = push.turned_left().with_length(1.0)
  grip = friction * push.length()
  @position += push - sideways * (@position - @start).dot(sideways).clamp(-grip, grip)
  @push += push
  @springiness = obstacle.springiness
}

// Keeps the end of a wall, such as a rim, from slipping between the two ends of a link.
fn bend_around(edit skin: List<Particle>, i: Index, tip: Vector) {
  (from, to) = (skin[i].position, skin[next(i)].position)
  share = tip.share_along(from, to)
  if share == 0.0 or share == 1.0 { return }
  push = push_out(from.toward(to, share) - tip) else return
  scale = 1.0 / (share * share + (1.0 - share) * (1.0 - share))
  skin[i].shove(push * ((1.0 - share) * scale))
  skin[next(i)].shove(push * (share * scale))
}

fn Particle.shove(edit self, push: Vector) {
  @position += push
  @push += push
}

// The move that takes something at this offset from a wall out to the clearance, if it's nearer.
fn push_out(offset: Vector) -> Vector? {
  if offset.dot(offset) >= clearance * clearance { return none }
  offset.with_length(clearance) - offset
}
