import test_tabs { css, wait }
import ./colors { colors_at }
import ./other_tab { save_shelf }
import ./player {
  caption_of, make, numbers_in, open_game, pick, play, playing, remove_pot, restyle, scores, settle,
  shelf_of, start_leap, waiting,
}
import ./samples { crate, cup, pot_of, shelf_with }

with test_tabs

test "a new name and glaze keep the best, and a copy of another height has none" {
  set_time_limit(3m)
  tab = open_game()
  make(tab, cup)
  play(tab, 20, 20)
  tab.click("Change name or glaze")
  expect tab.count(css(".workshop [type=number], .workshop .bench circle")) == 0
  tab.type("Name", "Your mug")
  tab.click("Cobalt")
  tab.click("Save")
  expect playing(tab) == "Your mug" and shelf_of(tab) == ["Your mug 53% cat inside"]
  expect tab.texts(css("#visit-mug .plaque")) == ["Your mug No cat yet"]
  tab.click("Save the picture")
  wait(2s)
  expect tab.downloads().map(file => file.name) == ["cat-in-your-mug-53.png"]
  tab.click("Make one like this")
  expect numbers_in(tab) == "80 100 100 100 100 100" and tab.is_checked("Cobalt")
  expect tab.count(css(".workshop [type=number], .workshop .bench circle")) == 12
  tab.type("Height", "81")
  tab.click("Save and play")
  expect scores(tab) == ["None"]
  tab.reload()
  expect shelf_of(tab) == ["Your mug 53% cat inside", "Your mug No cat yet"]
}

test "another tab's new name and glaze show at once, and don't disturb a leap" {
  set_time_limit(3m)
  (one, two) = (open_game(), open_game())
  make(one, cup)
  pick(two, "Cup")
  start_leap(two, 20, 20)
  restyle(one, "Beaker", :cobalt)
  expect colors_at(two, ".shelf", [(0.5, 0.5)])[0].b == 200 and playing(two) == "Beaker"
  expect caption_of(two) == waiting
  settle(two)
  expect shelf_of(one) == ["Beaker 53% cat inside"]
}

test "removing asks first, and takes only that container" {
  set_time_limit(3m)
  tab = open_game()
  save_shelf(tab, shelf_with([(cup, 53), (crate, 100)]))
  pick(tab, "Cup")
  tab.click("Remove")
  tab.press("n")
  tab.click("Keep it")
  expect playing(tab) == "Cup" and shelf_of(tab).size == 2
  remove_pot(tab)
  expect playing(tab) == "Delivery box" and tab.is_focused(css("#room"))

  // Another tab read the shelf just before this one saved it.
  save_shelf(tab, shelf_with([(cup, 60), (crate, 100)]))
  tab.reload()
  expect shelf_of(tab) == ["Crate 100% cat inside"]
}

test "a container that's removed during another tab's leap stays removed, with its best" {
  set_time_limit(10m)
  (one, two) = (open_game(), open_game())
  make(two, cup)
  play(two, 20, 20)
  pick(one, "Cup")
  start_leap(two, 20, 20)
  remove_pot(one)
  wait(6s)
  expect playing(two) == "Delivery box" and two.count(css(".verdict")) == 0
  expect shelf_of(one) == [] and shelf_of(two) == []
  if each(true, false) {
    for tab in [one, two] { tab.reload() }
    expect shelf_of(one) == [] and shelf_of(two) == []
  }

  make(one, cup)
  expect shelf_of(one) == ["Cup No cat yet"] and shelf_of(two) == ["Cup No cat yet"]
}

test "renaming a container that another tab has removed doesn't bring it back" {
  tab = open_game()
  var shelf = shelf_with([(cup, 53)])
  save_shelf(tab, shelf)
  pick(tab, "Cup")
  tab.click("Change name or glaze")
  shelf.remove(cup.id)
  save_shelf(tab, shelf, is_heard: each(true, false))
  tab.click("Save")
  expect shelf_of(tab) == [] and tab.has_text(css(".notice"), "no longer on your shelf")
}

test "a full shelf of the longest names fits a phone, and survives a cat on the keyboard" {
  set_time_limit(5m)
  tab = open_game()
  name = "W".repeat(24)
  save_shelf(
    tab,
    shelf_with(List.filled_by(12, i => (pot_of(name, [240 - i, 220, 220, 220, 220, 220]), 90))),
  )
  tab.resize(360, 740)
  tab.click(css(".shelf li:last-child button"))
  expect playing(tab) == name and not tab.overflows_horizontally(css("html"))
  tab.click("Remove")
  expect not tab.overflows_horizontally(css("dialog"))
  tab.click("Keep it")
  tab.run_random_steps(40)
}
