import browser
import ./paint/pen { keep_painted }
import ./paint/photograph
import ./place { Place }
import ./portrait { Portrait }

const pixels = 480

pub view Picture(place: Place, portrait: Portrait?) {
  // The canvas keeps one picture, so it's replaced whenever it should show something else.
  <canvas
    key={(place, copy portrait)}
    class="picture"
    width={pixels}
    height={pixels}
    aria-hidden="true"
    on.mount={
      await keep_painted(element, pen => photograph.paint(pen, place, portrait, F64(pixels)))
    }
  ></canvas>
}
