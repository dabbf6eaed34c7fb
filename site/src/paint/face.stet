// The face is drawn around the origin, and is about 70 across.
import ../coat { Coat }
import ../playback { Mood }
import ../vector { Vector }
import ./pen { Pen, ink }

pub const pink = "#f09aa0"

// `gaze` is the way that the cat is looking, and is no longer than 1.
pub fn paint(pen: Pen, coat: Coat, mood: Mood, gaze: Vector) {
  pen.line("M0-33v11M-9-32l2 8M9-32l-2 8", color: coat.stripe, width: 4.0)
  pen.oval(0.0, 11.0, 16.0, 11.5, coat.bib)
  for side in [-1.0, 1.0] {
    pen.at(Vector(17.0 * side, -5.0), () => eye(pen, coat, mood, gaze, side))
  }

  if mood == :thrilled { pen.shape("M-5 13Q0 27 5 13L0 10Z", "#c9505e") }
  if mood == :asleep { pen.patch("M-3.5 13v4a3.5 3.5 0 0 0 7 0v-4L0 10Z", pink) }
  pen.mirrored(() => {
    pen.oval(26.0, 8.0, 6.5, 4.0, "#f2767655")
    pen.line(if mood == :unimpressed { "M0 6v5l6 4" } else { "M0 6v3q3 8 9 2" }, width: 1.8)
    pen.line("M17 9q12-4 24-3M17 13q12 0 23 5", color: "#43302b99", width: 1.1)
  })

  pen.patch("M-5 2Q0 0 5 2Q3 7 0 8Q-3 7-5 2Z", "#e57f8a")
}

fn eye(pen: Pen, coat: Coat, mood: Mood, gaze: Vector, side: F64) {
  match mood {
    :watchful => open_eye(pen, coat, gaze * 2.0, 4.0)
    :intent | :thrilled => open_eye(pen, coat, gaze * 1.5, 6.5)
    :squashed => pen.line("M{6.0 * side} -6L{-6.0 * side} 0L{6.0 * side} 5", width: 2.8)
    :content => pen.line("M-7 3Q0-7 7 3", width: 2.8)
    :asleep => pen.line("M-7 0Q0 7 7 0", width: 2.8)
    :unimpressed => {
      open_eye(pen, coat, Vector {}, 2.5)
      pen.rectangle(-10.5, -11.0, 21.0, 10.0, coat.fur)
      pen.line("M-10-1H10")
    }
  }
}

fn open_eye(pen: Pen, coat: Coat, look: Vector, pupil_width: F64) {
  pen.dot(0.0, 0.0, 9.8, ink)
  pen.dot(0.0, 0.0, 8.2, coat.iris)
  pen.oval(look.x, look.y, pupil_width, 6.6, "#2b1f1d")
  pen.dot(look.x - 2.0, look.y - 3.0, 2.2, "#ffffff")
}
