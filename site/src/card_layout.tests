// Where the card's parts go on each screen. test/phone-card.py tries other font sizes.
import test_tabs { BoundingBox, BrowserTab, becomes_true, css, wait }
import ./player {
  caption_of, hang_this_one, in_its_frame, label, open_game, pick, play, play_as, tie_as_soot,
  waiting,
}

with test_tabs

const buttons = ".verdict button, .hanging p"

fn is_within(part: BoundingBox, whole: BoundingBox) -> Bool {
  whole.x < part.x
    and part.x + part.width < whole.x + whole.width
    and whole.y < part.y
    and part.y + part.height < whole.y + whole.height
}

// The print, the caption and all four buttons show, and none covers another.
fn expect_a_whole_card(tab: BrowserTab) {
  stage = tab.bounding_box(css(".stage"))
  parts = tab.bounding_boxes(css(".print, .caption, {buttons}"))
  expect parts.size == 6 and not tab.overflows_horizontally(css("html"))
  for i, part in parts {
    expect is_within(part, stage) and not parts[..i].any(other => other.overlaps(part))
  }
}

// The cat can only be in the room, so buttons that keep out of the room can't cover it.
fn expect_no_button_in_the_room(tab: BrowserTab) {
  room = tab.bounding_box(css("#room"))
  expect not tab.bounding_boxes(css(buttons)).any(button => button.overlaps(room))
}

fn expect_a_whole_card_at_each_width(tab: BrowserTab) {
  tab.set_reduced_motion(true)
  for width in [360, 600, 680, 740, 1280] {
    tab.resize(width, 740)
    expect_a_whole_card(tab)
  }
}

test "on a small screen, all of the card shows, and no button covers the print or another" {
  set_time_limit(5m)
  tab = tie_as_soot()
  expect_a_whole_card_at_each_width(tab)
  tab.click(hang_this_one)
  expect_a_whole_card_at_each_width(tab)

  // Here the card is on the other side of the room.
  pick(tab, "Your mug")
  play_as(tab, :ginger, 48, 84)
  expect tab.count(css(".verdict.on-right")) == 1
  expect_a_whole_card_at_each_width(tab)
}

test "Hang this one is below Again, beside the print or below the room, as the window allows" {
  set_time_limit(5m)
  tab = tie_as_soot()
  tab.set_reduced_motion(true)
  for (width, height) in [(1280, 800), (1024, 768)] {
    tab.resize(width, height)
    (hang, again) = (tab.bounding_box(hang_this_one), tab.bounding_box("Again"))
    expect is_within(hang, tab.bounding_box(css("#room"))) and hang.y > again.y + again.height
    expect hang.x <= again.x and again.x + again.width <= hang.x + hang.width
  }

  for (width, height) in [(900, 700), (768, 1024)] {
    tab.resize(width, height)
    (hang, print) = (tab.bounding_box(hang_this_one), tab.bounding_box(css(".print")))
    expect is_within(hang, tab.bounding_box(css("#room"))) and hang.x > print.x + print.width
    expect (hang.y - print.y).abs() < hang.height / 2.0
  }

  for (width, height) in [(736, 1024), (1280, 480)] {
    tab.resize(width, height)
    (hang, room) = (tab.bounding_box(hang_this_one), tab.bounding_box(css("#room")))
    expect hang.y > room.y + room.height
    expect tab.bounding_boxes(css(buttons)).map(button => button.y) == List.filled(4, hang.y)
  }
}

test "on a phone, the portrait fits over the room and doesn't move the controls" {
  set_time_limit(3m)
  tab = open_game()
  tab.set_reduced_motion(true)
  tab.resize(360, 740)
  controls_before = tab.bounding_box(css(".controls"))
  play(tab, 60, 45)
  expect is_within(tab.bounding_box(css(".print")), tab.bounding_box(css("#room")))
  expect_a_whole_card(tab)
  (row, stage) = (tab.bounding_box(css(".verdict")), tab.bounding_box(css(".stage")))
  expect row.y + row.height < stage.y + stage.height
  expect tab.bounding_box(css(".controls")) == controls_before
}

test "on a narrow phone, the whole card shows and each button can be tapped" {
  set_time_limit(5m)
  tab = tie_as_soot()
  tab.set_reduced_motion(true)
  for width in [360, 320, 288, 240] {
    tab.resize(width, 640)
    expect_a_whole_card(tab)
    expect_no_button_in_the_room(tab)
  }

  tab.tap("Save the picture")
  expect becomes_true(5s, () => tab.downloads().size == 1)
  tab.tap(hang_this_one)
  expect tab.is_visible(in_its_frame)
  tab.tap(each("Again", "Next"))
  expect label(tab) == []
}

test "on a phone, no button covers the sleeping cat, and a drag starts the next leap" {
  set_time_limit(10m)
  (title, angle, power, fit) = each(("Spaghetti jar", 66, 95, 44), ("Decanter", 24, 27, 41))
  (width, height) = each((360, 640), (740, 360))
  tab = open_game()
  tab.resize(width, height)
  pick(tab, title)
  play(tab, angle, power)
  wait(1s)
  expect label(tab)[0] == "{fit}% cat inside"
  expect_a_whole_card(tab)
  expect_no_button_in_the_room(tab)
  room = tab.bounding_box(css("#room"))
  tab.finger_down(css("#room"), room.width * 0.5, room.height * 0.2)
  tab.finger_move(css("#room"), room.width * 0.3, room.height * 0.6)
  tab.finger_up()
  expect caption_of(tab) == waiting and label(tab) == []
}
