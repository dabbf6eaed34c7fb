// What the page tests do again and again.
import json
import test_tabs { BrowserTab, becomes_true, css, open_tab, wait }
import ./aim { Aim }
import ./album { Album, Success }
import ./level { Level }
import ./samples { block_portrait }
import ./shape { Measure }
import ./shelf { Shelf }

pub const waiting = "Waiting for the cat to settle…"

// The physics doesn't depend on the frame rate, so a low one only makes a test quicker.
pub fn open_game() -> BrowserTab {
  tab = open_tab("/")
  tab.set_frame_rate(5)
  wait(500ms)
  tab
}

pub fn caption_of(tab: BrowserTab) -> Text { tab.texts(css(".caption")).join("") }

pub fn start_leap(tab: BrowserTab, angle: Int, power: Int) {
  tab.type("Angle", "{angle}")
  tab.type("Power", "{power}")
  tab.click("Leap")
}

pub fn settle(tab: BrowserTab) { expect becomes_true(20s, () => caption_of(tab) != waiting) }

pub fn play(tab: BrowserTab, angle: Int, power: Int) {
  start_leap(tab, angle, power)
  settle(tab)
}

// The color that's painted at a point of the room, while the camera shows all of it.
pub fn color_in_room(tab: BrowserTab, x: F64, y: F64) -> Text {
  scale = tab.bounding_box(css("#room")).width / 900.0
  color = tab.color_at(css("#room"), x * scale, y * scale)
  "#{color.r.hex(2)}{color.g.hex(2)}{color.b.hex(2)}"
}

pub fn pick(tab: BrowserTab, title: Str) { tab.click(css(".gallery button", showing: title)) }

pub const album_key = "cat-into-box.album"

// Saves an album as another tab would.
pub fn save_bests(tab: BrowserTab, fits: [(Level, Success)], is_heard: Bool = true) {
  var saved = Album()
  for (place, fit) in fits {
    _ = saved.offer(place, block_portrait(place, fit, chosen: Aim { angle: 11, power: 22 }))
  }

  tab.store(:local, album_key, json.encode(saved), is_heard: is_heard)
}

pub const shelf_key = "cat-into-box.shelf"

// Saves a shelf as another tab would.
pub fn stock(tab: BrowserTab, stocked: Shelf, is_heard: Bool = true) {
  tab.store(:local, shelf_key, json.encode(stocked), is_heard: is_heard)
}

pub fn shelf_of(tab: BrowserTab) -> List<Text> { tab.texts(css(".shelf .plaque")) }
pub fn playing(tab: BrowserTab) -> Text { tab.texts(css(".controls h2")).join("") }

pub fn fill_in(tab: BrowserTab, name: Str, numbers: [Int]) {
  for i, part in Measure.all { tab.type(part.title, "{numbers[i]}") }
  tab.type("Name", name)
}

pub fn make(tab: BrowserTab, name: Str, numbers: [Int]) {
  tab.click("Make a container")
  fill_in(tab, name, numbers)
  tab.click("Save and play")
}

pub fn numbers_in(tab: BrowserTab) -> Text {
  Measure.all.map(part => tab.value(part.title)).join(" ")
}
