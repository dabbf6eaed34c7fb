import browser
import ./level { Level }
import ./paint/pen { Pen }
import ./paint/scene

view Page() {
  <main>
    for place in Level.all {
      <canvas
        width="900"
        height="560"
        style.width="33%"
        role="img"
        aria-label={place.title}
        on.mount={if Pen.of(element) is some(pen) { scene.paint(pen, place) }}
      ></canvas>
    }
  </main>
}
