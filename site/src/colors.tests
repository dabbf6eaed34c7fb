// Reads back what's painted on the page's canvases. A frame is given by a selector, such as
// "#visit-bowl", or ".shelf" if there's just one pot.
import test_tabs { BrowserTab, TestColor, css }
import ./coat { Coat }

pub const parcel_frame = "#visit-parcel"

// The color that's painted at a point of the room, while the camera shows all of it.
pub fn color_in_room(tab: BrowserTab, x: F64, y: F64) -> Text {
  scale = tab.bounding_box(css("#room")).width / 900.0
  color = tab.color_at(css("#room"), x * scale, y * scale)
  "#{color.r.hex(2)}{color.g.hex(2)}{color.b.hex(2)}"
}

// Each point is given as how far across and down the picture it is, from 0 to 1.
pub fn colors_at(tab: BrowserTab, frame: Str, points: [(F64, F64)]) -> List<TestColor> {
  picture = css("{frame} canvas")
  side = tab.bounding_box(picture).width
  points.map(((across, down)) => tab.color_at(picture, side * across, side * down))
}

// These cover the middle of a picture closely enough to tell one pose from another.
pub const all_over = List.filled_by(35, i => (F64(3 + i % 5) / 10.0, F64(2 + i / 5) / 10.0))

// The coats whose fur is painted at any of the points.
pub fn coats_at(tab: BrowserTab, frame: Str, points: [(F64, F64)]) -> List<Coat> {
  painted = colors_at(tab, frame, points)
  Coat.all.filter(coat => painted.any(color => is_fur_of(color, coat)))
}

// The coat that's painted in a frame, and what its plaque says.
pub fn shown_in(tab: BrowserTab, frame: Str) -> Text {
  titles = coats_at(tab, frame, all_over).map(coat => coat.title)
  (titles + tab.texts(css("{frame} .plaque span"))).join(" ")
}

// Fur is seen as it is, or through the tint of cardboard or of glass.
fn is_fur_of(color: TestColor, coat: Coat) -> Bool {
  [("#000000", 0.0), ("#d9ab72", 0.15), ("#f1fdff", 0.09)].any(((tint, share)) => {
    [(color.r, 1), (color.g, 3), (color.b, 5)].all(((seen, at)) => {
      tinted = channel("{coat.fur}", at) * (1.0 - share) + channel(tint, at) * share
      (tinted - F64(seen)).abs() < 2.0
    })
  })
}

fn channel(code: Str, at: Int) -> F64 {
  F64(code[at..at + 2].parse_digits(16) else panic("a color is written in hex"))
}
