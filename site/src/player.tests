// What a player does on the page, and reads from it.
import test_tabs { BrowserTab, TestFile, becomes_true, css, open_tab, wait }
import ./coat { Coat }
import ./colors { parcel_frame, shown_in }
import ./design { Glaze }
import ./level { Level }
import ./pot { Pot }
import ./samples { numbers_of }
import ./shape { Measure }

pub const waiting = "Waiting for the cat to settle…"
pub const hang_this_one = "Hang this one"
pub const in_its_frame = "Hanging in its frame"

// The physics doesn't depend on the frame rate, so a low one only makes a test quicker.
pub fn open_game() -> BrowserTab {
  tab = open_tab("/")
  tab.set_frame_rate(5)
  wait(500ms)
  tab
}

pub fn pick(tab: BrowserTab, title: Str) { tab.click(css(".gallery button", showing: title)) }

pub fn start_leap(tab: BrowserTab, angle: Int, power: Int) {
  tab.type("Angle", "{angle}")
  tab.type("Power", "{power}")
  tab.click("Leap")
}

pub fn settle(tab: BrowserTab) { expect becomes_true(20s, () => caption_of(tab) != waiting) }

pub fn play(tab: BrowserTab, angle: Int, power: Int) {
  start_leap(tab, angle, power)
  settle(tab)
}

pub fn play_as(tab: BrowserTab, coat: Coat, angle: Int, power: Int) {
  tab.click(coat.title)
  play(tab, angle, power)
}

// This leaves Ginger in the Delivery box's frame, and Soot on a card that has every button.
pub fn tie_as_soot() -> BrowserTab {
  tab = open_game()
  play_as(tab, :ginger, 60, 45)
  expect card_says(tab) == in_its_frame
  play_as(tab, :soot, 70, 60)
  expect card_says(tab) == hang_this_one
  expect shown_in(tab, parcel_frame) == "Ginger 100% cat inside ★"
  tab
}

pub fn save_the_picture(tab: BrowserTab) -> TestFile {
  tab.click("Save the picture")
  expect becomes_true(5s, () => tab.downloads().size == 1)
  tab.downloads()[0]
}

pub fn fill_in(tab: BrowserTab, name: Str, numbers: [Int]) {
  for i, part in Measure.all { tab.type(part.title, "{numbers[i]}") }
  tab.type("Name", name)
}

pub fn make_from(tab: BrowserTab, name: Str, numbers: [Int]) {
  tab.click("Make a container")
  fill_in(tab, name, numbers)
  tab.click("Save and play")
}

// Makes a pot with a sample's name and shape. It has an id of its own, and the workshop's glaze.
pub fn make(tab: BrowserTab, sample: Pot) { make_from(tab, sample.design.name, numbers_of(sample)) }

// This and `remove_pot` act on the pot that's being played.
pub fn restyle(tab: BrowserTab, name: Str, glaze: Glaze) {
  tab.click("Change name or glaze")
  tab.type("Name", name)
  tab.click(glaze.title)
  tab.click("Save")
}

pub fn remove_pot(tab: BrowserTab) {
  tab.click("Remove")
  tab.click("Remove it")
}

pub fn playing(tab: BrowserTab) -> Text { tab.texts(css(".controls h2")).join("") }
pub fn caption_of(tab: BrowserTab) -> Text { tab.texts(css(".caption")).join("") }
pub fn shown_aim(tab: BrowserTab) -> List<Text> { tab.texts(css(".sliders b")) }

// "Your best", and in the house "For a gold frame".
pub fn scores(tab: BrowserTab) -> List<Text> { tab.texts(css(".scores dd")) }

// The three lines under the card's portrait, or none if there's no card.
pub fn label(tab: BrowserTab) -> List<Text> { tab.texts(css(".print figcaption > *")) }

// This is `hang_this_one` or `in_its_frame`.
pub fn card_says(tab: BrowserTab) -> Text { tab.texts(css(".hanging")).join("") }

pub fn plaque(tab: BrowserTab, level: Level) -> Text {
  tab.texts(css("#visit-{level.name} .plaque span")).join("")
}

pub fn shelf_of(tab: BrowserTab) -> List<Text> { tab.texts(css(".shelf .plaque")) }

pub fn numbers_in(tab: BrowserTab) -> Text {
  Measure.all.map(part => tab.value(part.title)).join(" ")
}
