// Plays one leap just as the page does, and checks what the proofs leave to the physics. Its limits
// are README.md's, and not the game's constants.
import /site/src/aim { Aim }
import /site/src/container { Percent }
import /site/src/leap { Leap }
import /site/src/polygon
import /site/src/room { Room }
import /site/src/vector { Vector }
import /site/src/wall { Wall }
import ./slices

const steps_a_second = 480
const most_steps = 15 * steps_a_second

pub data Outcome { fit: Percent, seconds: F64 }

pub type Foul =
  | refused_step
  | out_of_room
  | inside_wall
  | never_settled
  | judged_while_moving
  | judged_in_midair
  | judged_while_toppling
  | wrong_fit

pub fn play(room: Room, aim: Aim) -> Outcome fails Foul {
  walls = room.walls()
  var attempt = Leap(room, aim), film = List<List<Vector>>()
  film.push(attempt.cat.body.outline())
  for step in 1..=most_steps {
    if not attempt.step() { fail Foul.refused_step }
    film.push(attempt.cat.body.outline())
    check_place(film[step], walls)
    if attempt.fit is some(fit) {
      check_stillness(film)
      check_support(film[step], walls)
      check_fit(fit, slices.percent_inside(film[step], room.container.rungs))
      return Outcome { fit, seconds: F64(step) / F64(steps_a_second) }
    }
  }

  fail Foul.never_settled
}

// The skin is in the room, and outside the whole thickness of every wall.
fn check_place(outline: [Vector], walls: [Wall]) {
  for point in outline {
    if not (0.0 < point.x < room.width and point.y < room.floor) { fail Foul.out_of_room }
  }

  if not gaps_within(3.0, outline, walls).is_empty() { fail Foul.inside_wall }
}

// The short way from a wall's center line to a place on the skin.
data Gap { way: Vector, skin: Vector }

// A rim's tip can be near the middle of a link and far from both of its ends.
fn gaps_within(distance: F64, outline: [Vector], walls: [Wall]) -> List<Gap> {
  nearby = wall.near(walls, outline, distance)
  var gaps = List<Gap>()
  for i, point in outline {
    link = Wall { from: point, to: outline[(i + 1) % outline.size] }
    (low, high) = polygon.bounds([link.from, link.to])
    for side in nearby {
      if not side.overlaps(low - distance, high + distance) { continue }
      to_point = Gap { way: side.offset_to(point), skin: point }
      for gap in [to_point, gap_from(side.from, link), gap_from(side.to, link)] {
        if gap.way.length() <= distance { gaps.push(gap) }
      }
    }
  }

  gaps
}

fn gap_from(tip: Vector, link: Wall) -> Gap {
  way = -link.offset_to(tip)
  Gap { way, skin: tip + way }
}

// For the last half second, every point has been within one unit of where it began it.
fn check_stillness(film: [List<Vector>]) {
  start = film.size - 1 - steps_a_second / 2
  if start < 0 { fail Foul.judged_while_moving }
  for outline in film[start..] {
    for i, point in outline {
      drift = point - film[start][i]
      if max(drift.x.abs(), drift.y.abs()) > 1.0 { fail Foul.judged_while_moving }
    }
  }
}

// Some of the skin has a wall under it, with no more than fur between them. The cat may droop, but
// no more than three quarters of it is out to one side of all that it touches.
fn check_support(outline: [Vector], walls: [Wall]) {
  contacts = gaps_within(7.0, outline, walls)
  if not contacts.any(gap => gap.way.y < 0.0) { fail Foul.judged_in_midair }
  (low, high) = polygon.bounds(contacts.map(gap => gap.skin))
  overhang = max(share_between(0.0, low.x, outline), share_between(high.x, room.width, outline))
  if overhang > 0.75 { fail Foul.judged_while_toppling }
}

fn share_between(left: F64, right: F64, outline: [Vector]) -> F64 {
  (top, bottom) = (room.ceiling, room.floor)
  column = [Vector(left, top), Vector(right, top), Vector(right, bottom), Vector(left, bottom)]
  polygon.area(polygon.clipped(outline, column)) / polygon.area(outline)
}

// The margin is for rounding errors, and is about a thousandth of a square unit of cat.
fn check_fit(fit: Percent, exact: F64) {
  if not (F64(fit) - 1e-5 <= exact < F64(fit) + 1.0 - 1e-7) { fail Foul.wrong_fit }
}
