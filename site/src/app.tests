import test_tabs { wait }
import ./colors { color_in_room }
import ./player { caption_of, open_game, play, settle, shown_aim, start_leap, waiting }

with test_tabs

const ginger = "#f5a04a"

test "a leap is judged only once the cat has settled" {
  set_time_limit(3m)
  tab = open_game()
  start_leap(tab, 60, 45)
  expect shown_aim(tab) == ["60°", "45"]
  wait(2s)
  expect caption_of(tab) == waiting
  expect tab.is_disabled("Leap") and tab.is_disabled("Angle")
  settle(tab)
  expect caption_of(tab) == "Settled, with 100% of the cat inside."
}

test "a cat on the floor is below the rim, but scores nothing" {
  set_time_limit(3m)
  tab = open_game()
  play(tab, 60, 10)
  expect caption_of(tab) == "None of the cat is inside. It meant to do that."
}

test "the cat leaves its perch, and is back there when it's called" {
  tab = open_game()
  expect color_in_room(tab, 170.0, 460.0) == ginger
  start_leap(tab, 60, 45)
  wait(600ms)
  expect color_in_room(tab, 170.0, 460.0) != ginger
  tab.click("Call the cat back")
  wait(400ms)
  expect color_in_room(tab, 170.0, 460.0) == ginger
  expect tab.is_enabled("Leap") and tab.is_disabled("Call the cat back")
}

test "the dotted arc follows the sliders" {
  tab = open_game()

  // At 60° and a speed of 800, the cat goes 200 across and 221 up in half a second.
  expect color_in_room(tab, 400.0, 229.0) != "#ffffff"
  tab.type("Power", "50")
  wait(400ms)
  expect color_in_room(tab, 400.0, 229.0) == "#ffffff"
}

test "the camera moves in on a success, unless less motion is asked for" {
  set_time_limit(3m)
  is_reduced = each(false, true)
  tab = open_game()
  tab.set_reduced_motion(is_reduced)
  sky = color_in_room(tab, 380.0, 95.0)
  play(tab, 60, 45)
  expect (color_in_room(tab, 380.0, 95.0) == sky) == is_reduced
}

test "a leap pauses while the tab is hidden, and ends as it would have" {
  set_time_limit(3m)
  tab = open_game()
  start_leap(tab, 60, 45)
  tab.hide()
  wait(5m)
  tab.show()
  wait(1s)
  expect caption_of(tab) == waiting
  settle(tab)
  expect caption_of(tab) == "Settled, with 100% of the cat inside."
}

test "the page survives a cat walking on the keyboard" {
  set_time_limit(5m)
  open_game().run_random_steps(40)
}
