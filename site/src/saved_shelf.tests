import test_tabs { css }
import ./other_tab { album_key, save_shelf, shelf_key }
import ./player {
  label, open_game, pick, play, playing, scores, settle, shelf_of, shown_aim, start_leap,
}
import ./samples { crate, cup, hourglass, shelf_with }

with test_tabs

test "a pot keeps its own best, and leaves the house alone" {
  set_time_limit(5m)
  tab = open_game()
  save_shelf(tab, shelf_with([(hourglass, 0), (cup, 0)]))
  pick(tab, "Hourglass")
  play(tab, 10, 35)
  expect shelf_of(tab) == ["Hourglass 63% cat inside", "Cup No cat yet"]
  play(tab, 60, 85)
  expect tab.is_visible("A new best, up from 63%.") and tab.count(css(".gold")) == 0
  play(tab, 10, 35)
  expect label(tab) == ["63% cat inside", "More in than out.", "Your best is still 100%."]
  expect scores(tab) == ["100%"] and tab.stored(:local, album_key) is none
  tab.click("Next")
  expect playing(tab) == "Cup"
  pick(tab, "Decanter")
  expect scores(tab) == ["None", "100%"]
  play(tab, 78, 75)
  expect tab.is_visible("Your first portrait here.")
    and tab.is_visible("1 of 12 portraits · 1 gold")
  pick(tab, "Hourglass")
  expect shown_aim(tab) == ["60°", "85"]
}

test "N goes round the shelf or the house, whichever is being played" {
  tab = open_game()
  save_shelf(tab, shelf_with([(crate, 0), (hourglass, 0), (cup, 0)]))
  pick(tab, "Hourglass")
  tab.press("n")
  expect playing(tab) == "Cup" and tab.texts(css("[aria-current=true] b")) == ["Cup"]
  tab.press("n")
  expect playing(tab) == "Crate"
  pick(tab, "The good vase")
  tab.press("n")
  expect playing(tab) == "Delivery box"
}

test "a damaged pot raises the notice, and costs no other pot and nothing in the house" {
  set_time_limit(3m)
  tab = open_game()
  pick(tab, "Mixing bowl")
  play(tab, 27, 84)
  save_shelf(tab, shelf_with([(crate, 100), (hourglass, 63), (cup, 50)]))
  expect tab.count(css(".damage")) == 0
  sound = tab.stored(:local, shelf_key) else panic("a shelf was just saved")
  damaged = sound.replace(`"height":200`, `"height":999`)
  tab.store(:local, shelf_key, damaged, is_heard: each(true, false))
  tab.reload()
  expect tab.has_text(css(".damage"), "Part of your shelf couldn't be read")
  expect shelf_of(tab) == ["Crate 100% cat inside", "Cup 50% cat inside"]
  expect tab.texts(css("#visit-bowl .plaque")) == ["Mixing bowl 77% cat inside ★"]
  pick(tab, "Cup")
  play(tab, 20, 20)
  expect tab.stored(:local, "{shelf_key}.replaced") == damaged
}

test "three tabs that leap at the same time keep each other's bests" {
  set_time_limit(5m)
  (one, two, three) = (open_game(), open_game(), open_game())
  save_shelf(one, shelf_with([(hourglass, 0), (cup, 0)]))
  for (tab, name, angle, power) in [
    (one, "Cup", 20, 20),
    (two, "Hourglass", 60, 85),
    (three, "Hourglass", 10, 35),
  ] {
    tab.reload()
    pick(tab, name)
    start_leap(tab, angle, power)
  }

  for tab in [one, two, three] { settle(tab) }
  for tab in [one, two, three] {
    expect shelf_of(tab) == ["Hourglass 100% cat inside", "Cup 53% cat inside"]
  }
}

test "a best survives a worse leap that another tab saves at the same moment" {
  set_time_limit(3m)
  tab = open_game()
  save_shelf(tab, shelf_with([(cup, 0)]))
  pick(tab, "Cup")
  play(tab, 20, 20)

  // The other tab read the shelf just before this one saved it.
  save_shelf(tab, shelf_with([(cup, 10), (crate, 5)]))
  tab.reload()
  expect shelf_of(tab) == ["Cup 53% cat inside", "Crate 5% cat inside"]
}

test "a leap isn't judged if its pot was removed and made again, even unheard" {
  set_time_limit(3m)
  tab = open_game()
  var theirs = shelf_with([(cup, 10)])
  save_shelf(tab, theirs)
  pick(tab, "Cup")
  start_leap(tab, 20, 20)
  theirs.remove(cup.id)
  _ = theirs.add(Pot("again", cup.design))
  save_shelf(tab, theirs, is_heard: each(true, false))
  settle(tab)
  expect playing(tab) == "Delivery box" and tab.count(css(".verdict")) == 0
  tab.reload()
  expect shelf_of(tab) == ["Cup No cat yet"] and tab.stored(:local, album_key) is none
}
