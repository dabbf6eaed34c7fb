import browser
import ../coat { Coat }
import ../figure { Ear, Figure }
import ../playback { Mood }
import ../vector { Vector }
import ./face { pink }
import ./pen { Pen, ink, through }

// All that's needed to paint the cat.
pub data Likeness { figure: Figure, coat: Coat, mood: Mood, gaze: Vector = Vector {} }

// The ink goes under all of the fur, so that the body, the ears and the tail share one edge.
pub fn paint(pen: Pen, cat: Likeness) {
  body = smooth_loop(cat.figure.outline)
  silhouette(pen, cat.figure, body, ink, 7.0)
  silhouette(pen, cat.figure, body, cat.coat.fur, 2.0)
  tail_rings(pen, cat)
  for ear in cat.figure.ears {
    if ear.length > 10.0 {
      pen.fill(ear_shape(Ear { ..ear, length: ear.length - 7.0 }, 7.0, 0.0), pink)
    }
  }

  pen.inside(body, () => {
    stripes(pen, cat)
    hind_paw(pen, cat)
    pen.at(cat.figure.head, scale: cat.figure.head_size, () => head(pen, cat))
  })
}

fn silhouette(pen: Pen, shape: Figure, body: Path2D, color: Str, margin: F64) {
  pen.stroke(through(shape.tail), color, 12.0 + margin)
  for part in shape.ears.map(ear => ear_shape(ear, 15.0, 9.0)) + [body] {
    pen.fill(part, color)
    pen.stroke(part, color, margin)
  }
}

fn smooth_loop(points: [Vector]) -> Path2D {
  path = Path2D()
  start = points[points.size - 1].toward(points[0], 0.5)
  path.move_to(start.x, start.y)
  for i, point in points {
    halfway = point.toward(points[(i + 1) % points.size], 0.5)
    path.quadratic_curve_to(point.x, point.y, halfway.x, halfway.y)
  }

  path
}

// A triangle whose base is `sunk` under the skin. An ear that's pressed flat is narrower too.
fn ear_shape(ear: Ear, half_width: F64, sunk: F64) -> Path2D {
  across = ear.way.turned_left() * min(half_width, ear.length)
  base = ear.base - ear.way * sunk
  through([base + across, ear.base + ear.way * ear.length, base - across])
}

fn tail_rings(pen: Pen, cat: Likeness) {
  joints = cat.figure.tail
  for i in 4..joints.size - 3 by 4 {
    across = (joints[i + 1] - joints[i - 1]).turned_left().with_length(4.5)
    pen.stroke(through([joints[i] + across, joints[i] - across]), cat.coat.stripe, 5.0)
  }

  if joints.size > 8 {
    pen.stroke(through(joints[joints.size - 2..]), cat.coat.bib, 14.0)
  }
}

// The stripes are fixed to the skin, so they show how it stretches and rolls. They shrink to leave
// the face clear.
fn stripes(pen: Pen, cat: Likeness) {
  skin = cat.figure.outline
  for i in 1..skin.size - 1 by 3 {
    along = (skin[i + 1] - skin[i - 1]).with_length(1.0)
    size = (((skin[i] - cat.figure.head).length() - 46.0) / 22.0).clamp(0.0, 1.0)
    tip = skin[i] - along.turned_left() * (size * if i % 2 == 0 { 24.0 } else { 16.0 })
    pen.fill(through([skin[i] - along * 6.0, tip, skin[i] + along * 6.0]), cat.coat.stripe)
  }
}

// This shows once the cat is stretched so far that there's a long way from its face to its foot.
fn hind_paw(pen: Pen, cat: Likeness) {
  size = (((cat.figure.hind_paw - cat.figure.head).length() - 70.0) / 10.0).clamp(0.0, 1.0)
  pen.at(cat.figure.hind_paw, scale: size, turn: 0.3, () => {
    pen.oval(0.0, 0.0, 13.0, 14.0, cat.coat.bib)
    pen.oval(0.0, 4.5, 6.0, 5.0, pink)
    pen.mirrored(() => {
      pen.oval(3.0, -6.5, 2.4, 3.0, pink)
      pen.oval(8.0, -2.0, 2.3, 2.8, pink)
    })
  })
}

fn head(pen: Pen, cat: Likeness) {
  pen.mirrored(() => {
    pen.oval(14.0, 41.0, 11.0, 8.5, cat.coat.bib)
    pen.line("M3 41a11 8.5 0 0 0 22 0M11 44v5M17 44v5", color: "#43302b99", width: 1.5)
  })

  face.paint(pen, cat.coat, cat.mood, cat.gaze)
}
