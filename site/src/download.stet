// Saves a portrait as a picture, with its label, to show to a friend.
import browser
import ./paint/pen { Pen, ink }
import ./paint/photograph
import ./place { Place }
import ./portrait { Portrait }
import ./vector { Vector }

const side = 900.0
const margin = 50.0
const width = side + 2.0 * margin
const height = 1200.0

pub action save_picture(place: Place, portrait: Portrait) {
  skip if running

  canvas = document.create_element("canvas")
  canvas.width = width
  canvas.height = height
  pen = Pen.of(canvas) else return
  paint(pen, place, portrait)
  image = await canvas.blob("image/png") else return
  Files.download(File([image], "cat-in-{place.slug()}-{portrait.fit}.png", type: "image/png"))
}

fn paint(pen: Pen, place: Place, portrait: Portrait) {
  pen.rectangle(0.0, 0.0, width, height, "#fffaf0")
  pen.at(Vector(margin, margin), () => {
    opening = Path2D("M0 0H{side}V{side}H0Z")
    pen.inside(opening, () => photograph.paint(pen, place, portrait, side))
    pen.stroke(opening, ink, 3.0)
  })

  pen.write("{portrait.fit}% cat inside", width / 2.0, 1060.0, 84.0, ink)
  pen.write("{place.title()} · Cat Into Box", width / 2.0, 1135.0, 38.0, "#8a6f63", widest: side)
}
