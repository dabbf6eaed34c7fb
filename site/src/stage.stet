// The canvas that the game is played on.
import browser
import ./camera { Camera }
import ./game
import ./notice
import ./paint/animal { Likeness }
import ./paint/guides
import ./paint/pen { Pen }
import ./paint/scene
import ./place { Place }
import ./preferences
import ./room
import ./vector { Vector }

pub view Stage() {
  <canvas
    id="room"
    tabindex="0"
    role="img"
    aria-label="A room with a large cat and a small container: {game.place.title()}"
    on.mount={await animate(element)}
    on.pointerdown={if event.button == 0 { game.start_pull(event.id, in_room(event)) }}
    on.pointermove={game.move_pull(event.id, in_room(event))}
    on.pointerup={game.release_pull(event.id)}
    on.pointercancel={game.cancel_pull()}
    on.contextmenu.prevent={}
  ></canvas>
}

// This brings the room into view too. Buttons call it when they're about to go or be disabled.
pub fn focus_room() { Window.focus("room") }

pub fn enter(place: Place) {
  notice.clear()
  game.visit(place)
  window.scroll_to(0, 0)
  focus_room()
}

fn in_room(event: PointerEvent) -> Vector { Vector(event.x, event.y) * (room.width / event.width) }

// A button that's let go in another window may never be reported.
task cancel_pull_on_blur {
  loop {
    await Window.wait_for(["blur"])
    game.cancel_pull()
  }
}

fn animate(canvas: HTMLCanvasElement) {
  pen = Pen.of(canvas) else return
  var last_frame = await Window.next_frame()
  loop {
    match_screen(canvas)
    paint(pen, F64(canvas.width) / room.width)
    now = await Window.next_frame()

    // A hidden tab gets no frames, so a long gap counts as a short one.
    game.advance(min(now - last_frame, 200.0) / 1000.0)
    last_frame = now
  }
}

// Gives the canvas a pixel for each of the screen's, so that its lines are sharp.
fn match_screen(canvas: HTMLCanvasElement) {
  pixels = (F64(canvas.client_width) * window.device_pixel_ratio).to_int_clamped(low: 1, high: 2000)
  if canvas.width == pixels and canvas.height == height_for(pixels) { return }
  canvas.width = pixels
  canvas.height = height_for(pixels)
}

fn height_for(width: Int) -> Int {
  (F64(width) * room.height / room.width).to_int_clamped(low: 1, high: 2000)
}

fn paint(pen: Pen, scale: F64) {
  is_calm = Window.matches_media("(prefers-reduced-motion: reduce)")
  lens = if is_calm { Camera {} } else { game.playback.camera }
  cat = likeness()
  pen.at(-lens.corner * (lens.zoom * scale), scale: lens.zoom * scale, () => {
    scene.paint(pen, game.place, cat)
    guides.overhead_marker(pen, cat.figure.outline, cat.coat)
    if game.playback.leap is none {
      guides.arc(pen, game.playback.forecast(game.plan), cat.figure.outline)
    }
  })

  if game.pull is some(held) {
    pen.at(Vector {}, scale: scale, () => guides.band(pen, held))
  }
}

fn likeness() -> Likeness {
  heading = game.playback.leap?.cat.velocity() else game.plan.velocity(game.playback.room.facing())
  Likeness {
    figure: game.playback.figure(crouch: F64(game.pulled_aim?.power else 0) / 100.0),
    coat: preferences.chosen_coat,
    mood: if game.pulled_aim is none { game.playback.mood() } else { :intent },
    gaze: heading.with_length(1.0),
  }
}
