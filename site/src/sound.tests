import test_tabs
import ./player { open_game }

test "turning the sound off is remembered" with test_tabs {
  tab = open_game()
  tab.click("Sound is on")
  tab.reload()
  expect tab.is_visible("Sound is off")
}
