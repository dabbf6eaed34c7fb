// Finds places for a face, ears, paws and a tail on whatever shape the cat is. They're only for
// show, and don't count toward its area, but they stay on the cat's side of every wall.
import ./polygon
import ./vector { Vector }
import ./wall { Wall }

// This is the part that changes gradually, so that the face doesn't jump about. The head and the
// hind paw are measured from the cat's middle, and the tail's angle backward from straight up.
pub data Pose { head: Vector, hind_paw: Vector, tail_angle: F64 }
pub Pose is vector

pub data Ear { base: Vector, way: Vector, length: F64 }

pub data Figure {
  outline: List<Vector>,
  head: Vector,
  head_size: F64,
  hind_paw: Vector,
  ears: List<Ear>,
  tail: List<Vector>,
}

const head_radius = 38.0
const ear_length = 24.0
const tail_joints = 20
const tail_link = 4.0
const tail_clearance = 10.0

pub fn Pose.best(outline: [Vector], walls: [Wall], facing: F64) -> Pose {
  middle = polygon.average(outline)
  head = roomiest_high_spot(outline, middle.x + 14.0 * facing)
  hind_paw = inset(outline, 20.0).max_by(spot => (spot - head).length() + spot.y) else head
  angles = List.filled_by(10, i => 2.0 - 0.2 * F64(i))
  tail_angle = angles.first_where(angle => {
    way = upward(-facing * angle)
    free_length(walls, polygon.exit(outline, head, way), way) == ear_length
  })

  Pose { head: head - middle, hind_paw: hind_paw - middle, tail_angle: tail_angle else 0.0 }
}

fn roomiest_high_spot(outline: [Vector], preferred_x: F64) -> Vector {
  spots = inset(outline, head_radius) + inset(outline, 26.0)
  best = spots.max_by(spot => {
    6.0 * min(polygon.room_at(outline, spot), head_radius)
      - spot.y
      - 0.4 * (spot.x - preferred_x).abs()
  })

  best else polygon.average(outline)
}

// The points that are `depth` under the skin, wherever the cat is thick enough to have them.
fn inset(outline: [Vector], depth: F64) -> List<Vector> {
  spots = List.filled_by(outline.size, i => {
    along = outline[(i + 2) % outline.size] - outline[i]
    outline[(i + 1) % outline.size] - along.turned_left().with_length(depth)
  })

  spots.filter(spot => polygon.room_at(outline, spot) > 0.7 * depth)
}

// The way that leans this far clockwise from straight up.
fn upward(lean: F64) -> Vector { Vector.at_angle(lean).turned_left() }

// How far something can stick out before it meets a wall, up to the length of an ear.
fn free_length(walls: [Wall], base: Vector, way: Vector) -> F64 {
  nearby = wall.near(walls, [base], 2.0 * ear_length)
  var length = 0.0
  while length < ear_length {
    tip = base + way * (length + 2.0)
    if nearby.any(each => each.offset_to(tip).length() < 4.0) { break }
    length += 2.0
  }

  length
}

// `swish` goes round like an angle, and waves the tail.
pub fn Figure.new(
  outline: [Vector],
  pose: Pose,
  walls: [Wall],
  facing: F64,
  swish: F64 = 0.0,
) -> Figure {
  middle = polygon.average(outline)
  head = middle + pose.head
  tail_way = upward(-facing * pose.tail_angle)
  Figure {
    outline: copy outline,
    head,
    head_size: (polygon.room_at(outline, head) / head_radius).clamp(0.65, 1.0),
    hind_paw: middle + pose.hind_paw,
    ears: [-0.62, 0.62].map(lean => ear(outline, walls, head, lean)),
    tail: tail(
      walls,
      polygon.exit(outline, head, tail_way),
      tail_way,
      facing * pose.tail_angle,
      swish,
    ),
  }
}

fn ear(outline: [Vector], walls: [Wall], head: Vector, lean: F64) -> Ear {
  (base, way) = (polygon.exit(outline, head, upward(lean)), upward(lean * 0.6))
  Ear { base, way, length: free_length(walls, base, way) }
}

// The tail curls upward by `curl` in all, and slides along any wall that's in its way.
fn tail(walls: [Wall], root: Vector, start: Vector, curl: F64, swish: F64) -> List<Vector> {
  nearby = wall.near(walls, [root], 2.0 * F64(tail_joints) * tail_link)
  var joints: List<Vector> = [root], way = start
  for joint in 0..tail_joints {
    last = joints[joint]
    bend =
      curl * 0.1 * (1.0 - F64(joint) / F64(tail_joints)) + 0.09 * (swish - F64(joint) * 0.28).sin()
    var goal = last + (way - way.turned_left() * bend) * tail_link
    for each in nearby {
      offset = each.offset_to(goal)
      if offset.length() < tail_clearance { goal += offset.with_length(tail_clearance) - offset }
    }

    way = (goal - last).with_length(1.0)
    tip = last + way * tail_link
    if nearby.any(each => each.offset_to(tip).length() < wall.clearance) { break }
    joints.push(tip)
  }

  joints
}
