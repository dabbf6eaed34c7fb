import test_tabs { css, wait }
import ./player { color_in_room, open_game, play }

with test_tabs

test "the coat is remembered, and a portrait keeps the one that it was taken in" {
  set_time_limit(3m)
  tab = open_game()
  tab.click("Silver")
  tab.reload()
  wait(500ms)
  expect tab.is_checked("Silver") and color_in_room(tab, 170.0, 460.0) == "#b4b9c4"
  play(tab, 60, 45)
  tab.click("Ginger")
  tab.reload()

  // Both ginger fur and cardboard have far more red than blue.
  picture = css("#visit-parcel canvas")
  side = tab.bounding_box(picture).width
  fur = tab.color_at(picture, side * 0.4, side * 0.68)
  expect (fur.r - fur.b).abs() < 30
}
