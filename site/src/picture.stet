import browser
import ./album { Portrait }
import ./paint/pen { Pen }
import ./paint/photograph
import ./place { Place }

const pixels = 480

pub view Picture(place: Place, portrait: Portrait?) {
  // The canvas is painted once, so it's replaced whenever it should show something else.
  <canvas
    key={(place, copy portrait)}
    class="picture"
    width={pixels}
    height={pixels}
    aria-hidden="true"
    on.mount={
      if Pen.of(element) is some(pen) { photograph.paint(pen, place, portrait, F64(pixels)) }
    }
  ></canvas>
}
