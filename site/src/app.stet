import browser
import ./body { Body }
import ./figure { Figure, Pose }
import ./level { Level }
import ./paint/animal { Likeness }
import ./paint/pen { Pen }
import ./paint/scene

fn paint(canvas: HTMLCanvasElement, place: Level) {
  pen = Pen.of(canvas) else return
  room = place.room()
  outline = Body.sitting(room.seat()).outline()
  pose = Pose.best(outline, room.walls(), room.facing())
  sitting = Figure(outline, pose, room.walls(), room.facing())
  scene.paint(pen, place, Likeness { figure: sitting, coat: :ginger, mood: :watchful })
}

view Page() {
  <main>
    for place in Level.all {
      <canvas
        width="900"
        height="560"
        style.width="33%"
        role="img"
        aria-label={place.title}
        on.mount={paint(element, place)}
      ></canvas>
    }
  </main>
}
