import test_tabs { BrowserTab, becomes_true, css, wait }
import ./player { open_game, play, settle, start_leap }

with test_tabs

fn label(tab: BrowserTab) -> List<Text> { tab.texts(css(".print figcaption > *")) }
fn scores(tab: BrowserTab) -> List<Text> { tab.texts(css(".scores dd")) }

test "from 50% to 99%, a player's own container has a remark of its own" {
  fit = Success(each(1..=100))
  (own, house) = (remark(fit, false, true), remark(fit, false, false))
  if 50 <= fit <= 99 {
    expect own == "More in than out." and house == "There's room for more cat."
  } else {
    expect own == house
  }
}

test "a success becomes a labeled portrait, and Next goes on to a fresh room" {
  set_time_limit(3m)
  tab = open_game()
  expect scores(tab) == ["None", "100%"]
  play(tab, 60, 45)

  // If a later frame judged the leap again, it would tie with itself.
  wait(1s)
  expect label(tab) == ["100% cat inside", "Entirely liquid.", "Your first portrait here."]
  expect scores(tab) == ["100%", "100%"] and tab.count(css(".print.gold")) == 1
  tab.click("Next")
  expect tab.texts(css(".controls h2")) == ["Mixing bowl"]
  expect label(tab) == [] and scores(tab) == ["None", "77%"]
}

test "there's no portrait for a miss, or for a cat that's called back before it settles" {
  set_time_limit(3m)
  tab = open_game()
  play(tab, 60, 10)
  expect label(tab) == []
  start_leap(tab, 60, 45)
  wait(2s)
  tab.click("Call the cat back")
  wait(4s)
  expect label(tab) == [] and scores(tab) == ["None", "100%"]
}

test "the same leap again is a tie, and a reload carries on at the next container" {
  set_time_limit(3m)
  tab = open_game()
  play(tab, 60, 45)
  tab.click("Again")
  expect label(tab) == []
  tab.click("Leap")
  settle(tab)
  expect label(tab)[2] == "That equals your best."
  tab.reload()
  expect tab.texts(css(".controls h2")) == ["Mixing bowl"]
}

test "the game still plays if what's saved is damaged and nothing more can be saved" {
  set_time_limit(3m)
  tab = open_game()
  tab.store(:local, "cat-into-box.album", `{"portraits":{"parcel":{"fit":900,"aim":{},"ring":[]}}}`)
  tab.reload()
  expect scores(tab) == ["None", "100%"]
  tab.set_storage_full(true)
  play(tab, 60, 45)
  expect label(tab)[0] == "100% cat inside"
}

test "on a phone, the portrait fits over the room and doesn't move the controls" {
  set_time_limit(3m)
  tab = open_game()
  tab.resize(360, 740)
  controls_before = tab.bounding_box(css(".controls"))
  play(tab, 60, 45)
  (card, frame) = (tab.bounding_box(css(".verdict")), tab.bounding_box(css(".stage")))
  expect card.y + card.height < frame.y + frame.height
  expect tab.bounding_box(css(".controls")) == controls_before
  expect not tab.overflows_horizontally(css("html"))
}

test "a portrait can be saved as a picture" {
  set_time_limit(3m)
  tab = open_game()
  play(tab, 60, 45)
  tab.click("Save the picture")
  expect becomes_true(5s, () => tab.downloads().size == 1)
  file = tab.downloads()[0]
  expect file.name == "cat-in-parcel-100.png" and file.body[1..4] == "PNG".bytes

  // A blank picture of this size would be far smaller.
  expect file.body.size > 60_000
}
