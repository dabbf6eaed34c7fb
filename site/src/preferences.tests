import test_tabs { wait }
import ./colors { color_in_room, parcel_frame, shown_in }
import ./player { open_game, play }

with test_tabs

test "the coat is remembered, and a portrait keeps the one that it was taken in" {
  set_time_limit(3m)
  tab = open_game()
  tab.click("Silver")
  tab.reload()
  wait(500ms)
  expect tab.is_checked("Silver") and color_in_room(tab, 170.0, 460.0) == "#b4b9c4"
  play(tab, 60, 45)
  tab.click("Ginger")
  tab.reload()
  expect shown_in(tab, parcel_frame) == "Silver 100% cat inside ★"
}
