import test_tabs { BrowserTab, css }
import ./player { caption_of, numbers_in, open_game, waiting }

with test_tabs

const handles = css(".bench svg")
const wall = (241, 230, 210)
const celadon = (168, 213, 186)
const cobalt = (79, 116, 200)

fn color_on_bench(tab: BrowserTab, x: F64, y: F64) -> (Int, Int, Int) {
  spot = (Vector(x, y) - corner) * (tab.bounding_box(handles).width / size.x)
  color = tab.color_at(css(".bench canvas"), spot.x, spot.y)
  (color.r, color.g, color.b)
}

fn drag(tab: BrowserTab, from: Vector, to: Vector) {
  tab.point_at(handles, from.x, from.y)
  tab.pointer_down()
  tab.point_at(handles, to.x, to.y)
  tab.pointer_up()
}

test "dragging a handle sets its number, and the picture follows, with the cat beside it" {
  set_time_limit(3m)
  tab = open_game()
  tab.click("Make a container")
  expect color_on_bench(tab, 415.0, 460.0) == (245, 160, 74)
  expect color_on_bench(tab, 640.0, 300.0) == wall
  drag(tab, Vector(640.0, 347.0), Vector(650.0, 245.0))
  drag(tab, Vector(560.0, 447.0), Vector(580.0, 400.0))
  tab.point_at(handles, 700.0, 400.0)
  expect numbers_in(tab) == "240 130 90 140 120 110" and caption_of(tab) != waiting
  expect color_on_bench(tab, 640.0, 300.0) == celadon
  tab.click("Cobalt")
  expect color_on_bench(tab, 640.0, 300.0) == cobalt
  tab.type("Height", "80")
  expect color_on_bench(tab, 640.0, 300.0) == wall
}

test "on a phone, the workshop fits and a finger can drag a handle, even on the lowest shape" {
  tab = open_game()
  tab.resize(360, 740)
  expect not tab.overflows_horizontally(css("html"))
  tab.click("Make a container")
  tab.type("Height", "80")
  tab.finger_down(handles, 715.0, 476.0)
  tab.finger_move(handles, 690.0, 400.0)
  tab.finger_up()
  expect numbers_in(tab) == "80 130 90 90 160 110"
  frame = tab.bounding_box(css(".workshop"))
  expect frame.x >= 0.0 and frame.x + frame.width <= 360.0 and frame.y + frame.height <= 740.0
  expect not tab.overflows_horizontally(css(".workshop"))
}
