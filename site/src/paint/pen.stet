// Short ways to draw on a canvas. Fixed shapes are written as SVG paths.
import browser
import math { tau }
import ../vector { Vector }

pub const ink = "#43302b"
const ink_width = 2.5

pub data Pen { context: CanvasRenderingContext2D }

pub fn Pen.of(canvas: HTMLCanvasElement) -> Pen? { Pen { context: try canvas.get_context("2d") } }

// Paints the canvas now, and again whenever the browser has restarted its graphics, which wipes it.
pub fn keep_painted(canvas: HTMLCanvasElement, paint: fn(Pen)) {
  pen = Pen.of(canvas) else return
  loop {
    paint(pen)
    _ = await canvas.next_contextrestored()
  }
}

// Draws with the origin moved to `origin`. Any clip or opacity that's set inside ends there too.
pub fn Pen.at(self, origin: Vector, draw: fn(), scale: F64 = 1.0, turn: F64 = 0.0) {
  @context.save()
  @context.translate(origin.x, origin.y)
  @context.rotate(turn)
  @context.scale(scale, scale)
  draw()
  @context.restore()
}

// Draws the same thing on both sides of the origin.
pub fn Pen.mirrored(self, draw: fn()) {
  for _ in 0..2 {
    draw()
    @context.scale(-1, 1)
  }
}

pub fn Pen.inside(self, path: Path2D, draw: fn()) {
  @at(Vector {}, () => {
    @context.clip(path)
    draw()
  })
}

pub fn Pen.faded(self, opacity: F64, draw: fn()) {
  @at(Vector {}, () => {
    @context.global_alpha = @context.global_alpha * opacity
    draw()
  })
}

pub fn Pen.fill(self, path: Path2D, color: Str) {
  @context.fill_style = color
  @context.fill(path)
}

pub fn Pen.stroke(self, path: Path2D, color: Str, width: F64) {
  @context.stroke_style = color
  @context.line_width = width
  @context.line_cap = :round
  @context.line_join = :round
  @context.stroke(path)
}

// A thick line that's edged with ink. The width includes the ink.
pub fn Pen.tube(self, path: Path2D, color: Str, width: F64) {
  @stroke(path, ink, width)
  @stroke(path, color, width - 4.0)
}

pub fn Pen.patch(self, svg: Str, color: Str) { @fill(Path2D(svg), color) }

pub fn Pen.line(self, svg: Str, color: Str = ink, width: F64 = ink_width) {
  @stroke(Path2D(svg), color, width)
}

// A patch that's edged with ink.
pub fn Pen.shape(self, svg: Str, color: Str) {
  @patch(svg, color)
  @line(svg)
}

pub fn Pen.oval(self, x: F64, y: F64, half_width: F64, half_height: F64, color: Str) {
  path = Path2D()
  path.ellipse(x, y, half_width, half_height, 0, 0, tau)
  @fill(path, color)
}

pub fn Pen.dot(self, x: F64, y: F64, radius: F64, color: Str) { @oval(x, y, radius, radius, color) }

pub fn Pen.rectangle(self, x: F64, y: F64, width: F64, height: F64, color: Str) {
  @context.fill_style = color
  @context.fill_rect(x, y, width, height)
}

// A rectangle that has round corners and is edged with ink.
pub fn Pen.block(self, x: F64, y: F64, width: F64, height: F64, color: Str, radius: F64 = 4.0) {
  path = Path2D()
  path.round_rect(x, y, width, height, [radius])
  @fill(path, color)
  @stroke(path, ink, ink_width)
}

// The words are centered on `x`, and squeezed if they'd be wider than `widest`.
pub fn Pen.write(self, words: Str, x: F64, y: F64, size: F64, color: Str, widest: F64? = none) {
  @context.font = "bold {size}px Georgia, serif"
  @context.text_align = :center
  @context.fill_style = color
  @context.fill_text(words, x, y, max_width: widest)
}

// An open path through the points.
pub fn through(points: [Vector]) -> Path2D {
  path = Path2D()
  for point in points { path.line_to(point.x, point.y) }

  path
}
