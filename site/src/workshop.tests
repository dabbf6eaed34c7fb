import test_tabs { BrowserTab, css, role }
import ./other_tab { save_shelf, shelf_key }
import ./player {
  caption_of, fill_in, label, make, make_from, numbers_in, open_game, pick, play, playing, scores,
  shelf_of, shown_aim, waiting,
}
import ./samples { crate, cup, jar, numbers_of, shelf_with }

with test_tabs

fn refusal_in(tab: BrowserTab) -> Text { tab.texts(css(".workshop [role=alert]")).join("") }

test "a new container is played at once, and hangs on the shelf after a reload" {
  set_time_limit(3m)
  tab = open_game()
  make_from(tab, " Crate ", numbers_of(crate))
  expect playing(tab) == "Crate" and tab.is_focused(css("#room"))
  play(tab, 30, 25)
  expect label(tab)[0] == "100% cat inside" and tab.count(css(".gold")) == 0
  expect tab.texts(css(".buttons button")) == ["", "Again"]
  play(tab, 90, 0)
  expect caption_of(tab) == "None of the cat is inside. It meant to do that."
  tab.reload()
  expect shelf_of(tab) == ["Crate 100% cat inside"] and tab.is_visible("0 of 12 portraits · 0 gold")
}

test "canceling saves nothing, and the next draft starts afresh" {
  set_time_limit(3m)
  tab = open_game()
  tab.click("Make a container")
  fresh = numbers_in(tab)
  fill_in(tab, "Crate", numbers_of(crate))
  if each(true, false) { tab.click("Cancel") } else { tab.press("escape") }
  expect tab.stored(:local, shelf_key) is none and playing(tab) == "Delivery box"
  tab.click("Make a container")
  expect numbers_in(tab) == fresh and tab.value("Name") == ""
}

test "a full shelf refuses a new shape and keeps the draft, but goes to one that it has" {
  set_time_limit(3m)
  tab = open_game()
  save_shelf(tab, shelf_with([(crate, 100)] + List.filled_by(11, i => (jar(i), 0))))
  full = tab.stored(:local, shelf_key)
  make_from(tab, "Other", [161, 140, 140, 140, 140, 140])
  expect refusal_in(tab) == "Your shelf is full. It holds 12 containers, so remove one first."
  expect numbers_in(tab) == "161 140 140 140 140 140" and tab.value("Name") == "Other"
  tab.type("Height", "160")
  tab.click("Save and play")
  expect tab.texts(role(:alert)) == ["That shape is already on your shelf, as Crate."]
  expect playing(tab) == "Crate" and scores(tab) == ["100%"]
  expect tab.stored(:local, shelf_key) == full
  pick(tab, "Jar 10")
  expect tab.texts(role(:alert)) == []
  tab.press("n")
  expect playing(tab) == "Crate"
}

test "a blank or long name, or a number that's out of range, can't be saved" {
  set_time_limit(3m)
  tab = open_game()
  make_from(tab, "   ", numbers_of(crate))
  expect refusal_in(tab) == "Give it a name of 1 to 24 characters." and tab.is_focused("Name")
  fill_in(tab, "a".repeat(25), numbers_of(crate))
  tab.click("Save and play")
  expect refusal_in(tab) == "Give it a name of 1 to 24 characters."
  fill_in(tab, "Crate", [160, 69, 140, 140, 140, 140])
  tab.click("Save and play")
  expect refusal_in(tab) == "Rim width has to be a whole number from 70 to 220."
  expect tab.stored(:local, shelf_key) is none
}

test "the game's keys do nothing in the workshop, which works by keyboard alone" {
  tab = open_game()
  tab.press_in("Make a container", "enter")
  for key in ["space", "n", "up", "tab"] { tab.press(key) }
  for key in ["up", "tab", "down", "tab", "tab", "tab", "tab", "tab", "right", "n", "r", "tab"] {
    tab.press(key)
  }

  for key in ["N", "o", "r", "a", "space", "R", "o", "s", "e", "up", "left"] { tab.press(key) }
  expect numbers_in(tab) == "161 129 90 140 160 110" and tab.is_checked("Honey")
  expect playing(tab) == "Delivery box" and caption_of(tab) != waiting
  expect shown_aim(tab) == ["60°", "25"]
  tab.press("enter")
  expect playing(tab) == "Nora Rose"
  tab.press("space")
  expect caption_of(tab) == waiting
}

test "a container that another tab writes over as it's made is put back, and play goes on" {
  tab = open_game()
  make(tab, cup)
  save_shelf(tab, shelf_with([(crate, 0)]))
  expect playing(tab) == "Cup"
  tab.reload()
  expect shelf_of(tab) == ["Cup No cat yet", "Crate No cat yet"]
}

test "with storage full, a new container can still be played, and the player is told" {
  set_time_limit(3m)
  tab = open_game()
  tab.set_storage_full(true)
  make(tab, cup)
  play(tab, 20, 20)
  expect shelf_of(tab) == ["Cup 53% cat inside"] and tab.screen().contains("couldn't be saved")
}

test "a fraction that's typed a key at a time is refused, and not turned into another number" {
  tab = open_game()
  tab.click("Make a container")
  tab.type("Name", "Crate")
  tab.type("Base width", "")
  for key in ["6", "0", ".", "5", "enter"] { tab.press(key) }
  expect refusal_in(tab) == "Base width has to be a whole number from 50 to 220."
  expect tab.value("Base width") == "60.5"
}
