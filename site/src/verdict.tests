import test_tabs { BrowserTab, TestColor, css, wait }
import ./other_tab { album_key, save_bests, save_shelf }
import ./player {
  caption_of, hang_this_one, label, make, make_from, open_game, pick, play, playing,
  save_the_picture, scores, settle, start_leap,
}
import ./samples { cup, hourglass, shelf_with }

with test_tabs

test "from 50% to 99%, a player's own container has a remark of its own" {
  fit = Success(each(1..=100))
  (own, house) = (remark(fit, false, true), remark(fit, false, false))
  if 50 <= fit <= 99 {
    expect own == "More in than out." and house == "There's room for more cat."
  } else {
    expect own == house
  }
}

test "a success becomes a labeled portrait, and Next goes on to a fresh room" {
  set_time_limit(3m)
  tab = open_game()
  expect scores(tab) == ["None", "100%"]
  play(tab, 60, 45)

  // If a later frame judged the leap again, it would tie with itself.
  wait(1s)
  expect label(tab) == ["100% cat inside", "Entirely liquid.", "Your first portrait here."]
  expect scores(tab) == ["100%", "100%"] and tab.count(css(".print.gold")) == 1
  tab.click("Next")
  expect playing(tab) == "Mixing bowl"
  expect label(tab) == [] and scores(tab) == ["None", "77%"]
}

fn highlighted(tab: BrowserTab) -> List<Text> { tab.texts(css(".verdict .primary")) }

test "a gold card highlights Next, and a new aim closes it and keeps the best" {
  set_time_limit(3m)
  tab = open_game()
  pick(tab, "Mixing bowl")
  play(tab, 27, 84)
  expect label(tab)[..2] == ["77% cat inside", "It fits, so it sits."]
  expect highlighted(tab) == ["Next"]
  tab.type("Power", "83")
  expect tab.count(css(".verdict")) == 0 and scores(tab)[0] == "77%"
  expect caption_of(tab) == "Drag back anywhere in the room to aim, and let go to leap."
}

test "the last container's card has no Next, highlights Again, and saves a picture of full size" {
  set_time_limit(3m)
  tab = open_game()
  pick(tab, "The good vase")
  play(tab, 36, 31)
  expect label(tab)[..2] == ["22% cat inside", "A fine cork."]
  expect not tab.is_visible("Next") and highlighted(tab) == ["Again"]
  file = save_the_picture(tab)

  // A PNG's header gives its width and then its height.
  expect (file.name, file.body.be32(16), file.body.be32(20)) == ("cat-in-vase-22.png", 1000, 1200)
}

test "a cat that's barely in a narrow pot is technically in it" {
  set_time_limit(3m)
  tab = open_game()
  make_from(tab, "Flute", [200, 70, 50, 50, 50, 50])
  play(tab, 10, 35)
  expect label(tab)[..2] == ["18% cat inside", "Technically in it."]
}

test "there's no portrait for a miss, or for a cat that's called back before it settles" {
  set_time_limit(3m)
  tab = open_game()
  play(tab, 60, 10)
  expect label(tab) == []
  start_leap(tab, 60, 45)
  wait(2s)
  tab.click("Call the cat back")
  wait(4s)
  expect label(tab) == [] and scores(tab) == ["None", "100%"]
}

test "the same leap again is a tie, and a reload carries on at the next container" {
  set_time_limit(3m)
  tab = open_game()
  play(tab, 60, 45)
  tab.click("Again")
  expect label(tab) == []
  tab.click("Leap")
  settle(tab)
  expect label(tab)[2] == "That equals your best."
  tab.reload()
  expect playing(tab) == "Mixing bowl"
}

test "the game still plays if what's saved is damaged and nothing more can be saved" {
  set_time_limit(3m)
  tab = open_game()
  tab.store(:local, album_key, `{"portraits":{"parcel":{"fit":900,"aim":{},"ring":[]}}}`)
  tab.reload()
  expect scores(tab) == ["None", "100%"]
  tab.set_storage_full(true)
  play(tab, 60, 45)
  expect label(tab)[0] == "100% cat inside"
}

test "a portrait can be saved as a picture" {
  set_time_limit(3m)
  tab = open_game()
  play(tab, 60, 45)
  file = save_the_picture(tab)
  expect file.name == "cat-in-parcel-100.png" and file.body[1..4] == "PNG".bytes

  // A blank picture of this size would be far smaller.
  expect file.body.size > 60_000
}

test "an open card gives the new best that another tab has set, and keeps its portrait" {
  set_time_limit(5m)
  (one, two) = (open_game(), open_game())

  // A print that's still dropping in is larger, so the same points would be other pixels.
  one.set_reduced_motion(true)
  for _ in 0..2 { play(one, 22, 67) }
  expect label(one) == ["91% cat inside", "There's room for more cat.", "That equals your best."]
  pictured = colors_on_card(one)
  play(two, 60, 45)
  expect label(two)[2] == "A new best, up from 91%."
  expect label(one) == ["91% cat inside", "There's room for more cat.", "Your best is now 100%."]
  expect colors_on_card(one) == pictured and one.is_visible(hang_this_one)
}

fn colors_on_card(tab: BrowserTab) -> List<TestColor> {
  List.filled_by(12, i => tab.color_at(css(".print canvas"), 120.0, 20.0 * F64(i + 1)))
}

test "at a pot, another tab's tie leaves an open card's words alone, and its new best doesn't" {
  set_time_limit(5m)
  (one, two) = (open_game(), open_game())
  make(one, hourglass)
  pick(two, "Hourglass")
  for tab in [one, two] { play(tab, 10, 35) }
  expect label(one) == ["63% cat inside", "More in than out.", "Your first portrait here."]
  play(two, 60, 85)
  expect label(one) == ["63% cat inside", "More in than out.", "Your best is now 100%."]
}

// The best that a player would take themselves to have from the card, as the panel would write it.
fn best_by_the_card(tab: BrowserTab) -> Text {
  (fit, line) = (label(tab)[0].cut(' ').0, label(tab)[2])
  if line == "You have no best here." { return "None" }
  if not line.starts_with("Your best is ") { return fit }
  (line.cut_last(' ').1 else panic("the line has spaces")).cut('.').0
}

// Another tab saves this best over whatever was there. 0 is none at all.
fn save_elsewhere(tab: BrowserTab, is_own: Bool, best: Int) {
  if is_own { return save_shelf(tab, shelf_with([(cup, best)])) }
  if best == 0 { save_bests(tab, []) } else { save_bests(tab, [(:decanter, Success(best))]) }
}

test "whatever a card said, and whatever other tabs then save, it agrees with Your best" {
  set_time_limit(10m)
  (is_own, title, angle, power, fit) =
    each((false, "Decanter", 24, 27, 41), (true, "Cup", 20, 20, 53))
  tab = open_game()
  save_elsewhere(tab, is_own, each(0, fit - 1, fit, fit + 1))
  pick(tab, title)
  play(tab, angle, power)

  // A best can also fall, if a tab writes over it or storage is cleared.
  for best in [fit, fit + 1, fit + 2, 100, 70, fit, 1, 0] {
    expect best_by_the_card(tab) == scores(tab)[0]
    save_elsewhere(tab, is_own, best)
    expect best_by_the_card(tab) == scores(tab)[0] and label(tab)[0] == "{fit}% cat inside"
  }
}
