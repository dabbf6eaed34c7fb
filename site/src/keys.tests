import test_tabs { css }
import ./player { caption_of, open_game, pick, playing, shown_aim, waiting }

with test_tabs

test "the keys aim, leap, call the cat back and move on" {
  tab = open_game()
  for key in ["up", "up", "up", "down", "left", "left", "right"] { tab.press(key) }
  tab.press("space")
  tab.press("up")
  expect caption_of(tab) == waiting and shown_aim(tab) == ["62°", "24"]
  tab.press("r")
  expect caption_of(tab) != waiting
  tab.press("n")
  expect playing(tab) == "Mixing bowl"
}

test "a slider keeps its own arrows, and the aim stops at its limits" {
  tab = open_game()
  tab.type("Angle", "89")
  tab.press_in("Angle", "right")
  tab.press_in(css("#room"), "up")
  expect shown_aim(tab) == ["90°", "25"]
}

test "Space leaps straight after a container is picked" {
  tab = open_game()
  pick(tab, "Rain boot")
  tab.press("space")
  expect caption_of(tab) == waiting
}

test "Space opens the help from its button, and the game ignores keys while that's open" {
  tab = open_game()
  tab.press_in("How to play", "space")
  expect tab.is_visible("Getting a cat into things") and caption_of(tab) != waiting
  tab.press("n")
  tab.press("escape")
  expect not tab.is_visible("Getting a cat into things")
  expect playing(tab) == "Delivery box"
}

test "Escape cancels a drag" {
  tab = open_game()
  tab.point_at(css("#room"), 300.0, 200.0)
  tab.pointer_down()
  tab.point_at(css("#room"), 200.0, 300.0)
  tab.press("escape")
  tab.pointer_up()
  expect caption_of(tab) != waiting and shown_aim(tab) == ["60°", "25"]
}

test "on a phone, the help opens at its beginning" {
  tab = open_game()
  tab.resize(360, 640)
  tab.click("How to play")
  expect tab.bounding_box(css(".help h2")).y >= 0.0
  expect tab.has_text(css(".help"), "choose Hang this one on its card")
  expect tab.texts(css(".help h3")) == ["Your own containers"]
}
