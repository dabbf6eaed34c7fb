import test_tabs { BrowserTab, css }
import ./player { caption_of, open_game, pick, play, settle, shown_aim, start_leap, waiting }

with test_tabs

fn point(tab: BrowserTab, x: F64, y: F64) {
  scale = tab.bounding_box(css("#room")).width / 900.0
  tab.point_at(css("#room"), x * scale, y * scale)
}

// This is a pull of 130, which is half of the way from the shortest to the longest.
fn pull_back(tab: BrowserTab) {
  point(tab, 300.0, 200.0)
  tab.pointer_down()
  point(tab, 222.0, 304.0)
}

test "a drag sets the aim, and letting go leaps" {
  tab = open_game()
  pull_back(tab)
  expect shown_aim(tab) == ["53°", "50"] and caption_of(tab) == "Let go to leap."
  tab.pointer_up()
  expect shown_aim(tab) == ["53°", "50"] and caption_of(tab) == waiting
}

test "a cat that faces left is pulled back to the right" {
  tab = open_game()
  pick(tab, "Your mug")
  point(tab, 300.0, 200.0)
  tab.pointer_down()
  point(tab, 378.0, 304.0)
  expect shown_aim(tab) == ["53°", "50"]
}

test "a drag that goes back to where it began changes nothing" {
  tab = open_game()
  pull_back(tab)
  point(tab, 303.0, 203.0)
  tab.pointer_up()
  expect shown_aim(tab) == ["60°", "25"] and caption_of(tab) != waiting
}

test "a touch that's interrupted doesn't leap, and nor does a second finger" {
  tab = open_game()
  tab.finger_down(css("#room"), 300.0, 200.0)
  tab.finger_move(css("#room"), 200.0, 300.0)
  tab.finger_down(css("#room"), 600.0, 200.0, finger: 2)
  tab.finger_move(css("#room"), 600.0, 400.0, finger: 2)
  tab.finger_up(finger: 2)
  expect shown_aim(tab)[0] == "45°" and caption_of(tab) == "Let go to leap."
  tab.cancel_touch()
  expect shown_aim(tab) == ["60°", "25"] and caption_of(tab) != waiting
}

test "a drag is canceled by leaving the tab" {
  tab = open_game()
  pull_back(tab)
  expect caption_of(tab) == "Let go to leap."
  tab.hide()
  tab.show()
  tab.pointer_up()
  expect shown_aim(tab) == ["60°", "25"] and tab.is_disabled("Call the cat back")
}

test "a drag doesn't disturb a cat that's still moving" {
  set_time_limit(3m)
  tab = open_game()
  start_leap(tab, 60, 45)
  pull_back(tab)
  tab.pointer_up()
  settle(tab)
  expect shown_aim(tab) == ["60°", "45"]
}

test "after a leap, a tap leaves the cat alone, but a drag starts the next one" {
  set_time_limit(3m)
  tab = open_game()
  play(tab, 60, 10)
  tab.click(css("#room"))
  expect caption_of(tab) == "None of the cat is inside. It meant to do that."
  pull_back(tab)
  tab.pointer_up()
  expect caption_of(tab) == waiting
}
