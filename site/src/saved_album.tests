// The house's bests, among other tabs and after damage.
import test_tabs { BrowserTab, css }
import ./other_tab { album_key, save_bests }
import ./player { open_game, pick, plaque, play, settle, start_leap }
import ./portrait { Success }

with test_tabs

test "a worse leap doesn't replace a best from another tab that this one hasn't heard of" {
  set_time_limit(180s)
  tab = open_game()
  pick(tab, "Decanter")
  save_bests(tab, [(:decanter, 90)], is_heard: false)
  play(tab, 24, 27)
  expect tab.is_visible("Your best is still 90%.") and plaque(tab, :decanter) == "90% cat inside"
}

test "three tabs that leap at the same time keep each other's bests" {
  set_time_limit(5m)
  (one, two, three) = (open_game(), open_game(), open_game())
  pick(two, "Decanter")
  pick(three, "Decanter")
  start_leap(one, 60, 45)
  start_leap(two, 78, 75)
  start_leap(three, 24, 27)
  for tab in [one, two, three] { settle(tab) }
  for tab in [one, two, three] {
    expect plaque(tab, :parcel) == "100% cat inside ★"
    expect plaque(tab, :decanter) == "100% cat inside ★"
  }
}

// These two may save without going through saved_album, and no claim can see which key they use.
test "choosing a coat or turning the sound off leaves the saved album alone" {
  tab = open_game()
  save_bests(tab, [(:mug, 30)])
  text = tab.stored(:local, album_key)
  tab.click("Silver")
  tab.click("Sound is on")
  expect text is not none and tab.stored(:local, album_key) == text
}

fn damage_the_bowl(tab: BrowserTab) {
  save_bests(tab, [(:parcel, 100), (:bowl, 77), (:decanter, 100)])
  text = tab.stored(:local, album_key) else panic("an album was just saved")
  tab.store(:local, album_key, text.replace(`"fit":77`, `"fit":770`), is_heard: false)
}

const bowl_notice = "The gallery that was saved in this browser was damaged. "
  + "Couldn't be read: Mixing bowl. Any portrait that could be read is still there."

test "one damaged portrait loses no other best, and the player is told" {
  set_time_limit(180s)
  tab = open_game()
  damage_the_bowl(tab)
  expect tab.texts(css(".damage")) == []

  // Without a reload, the page first meets the damage as it saves.
  if each(true, false) {
    tab.reload()
    expect tab.texts(css(".damage")) == [bowl_notice]
  }

  pick(tab, "Decanter")
  play(tab, 24, 27)
  expect tab.is_visible("Your best is still 100%.") and tab.texts(css(".damage")) == [bowl_notice]
  tab.reload()
  shown = [Level.parcel, Level.bowl, Level.decanter].map(level => plaque(tab, level))
  expect shown == ["100% cat inside ★", "No cat yet", "100% cat inside ★"]
}

test "a new portrait takes a damaged one's place, and the damaged text is kept aside" {
  set_time_limit(3m)
  tab = open_game()
  damage_the_bowl(tab)
  damaged = tab.stored(:local, album_key)
  tab.reload()
  play(tab, 27, 84)
  expect tab.texts(css(".damage")) == []
  tab.reload()
  expect tab.is_visible("3 of 12 portraits · 3 gold") and tab.texts(css(".damage")) == []
  expect tab.stored(:local, "{album_key}.replaced") == damaged
}

test "the player is told of damage that's first met while saving a new best" {
  set_time_limit(3m)
  tab = open_game()
  pick(tab, "Your mug")
  damage_the_bowl(tab)
  play(tab, 48, 84)
  expect tab.texts(css(".damage")) == [bowl_notice] and tab.is_visible("3 of 12 portraits · 3 gold")
}

test "the player is told if nothing at all can be read, and that text is kept aside too" {
  set_time_limit(3m)
  tab = open_game()
  tab.store(:local, album_key, "hairball")
  tab.reload()
  expect tab.count(css(".damage")) == 1 and tab.is_visible("0 of 12 portraits · 0 gold")
  play(tab, 60, 45)
  expect tab.stored(:local, "{album_key}.replaced") == "hairball"
}

test "a worse leap doesn't replace a best whose saved label has lost a digit" {
  set_time_limit(180s)
  tab = open_game()
  pick(tab, "Decanter")
  play(tab, 78, 75)
  text = tab.stored(:local, album_key) else panic("a portrait was just saved")
  tab.store(:local, album_key, text.replace(`"fit":100`, `"fit":10`), is_heard: false)
  tab.reload()
  pick(tab, "Decanter")
  play(tab, 24, 27)
  expect plaque(tab, :decanter) == "100% cat inside ★" and tab.count(css(".damage")) == 1
}

test "a best survives a worse leap that another tab saves at the same moment" {
  set_time_limit(3m)
  tab = open_game()
  pick(tab, "Decanter")
  play(tab, 78, 75)

  // The other tab read the album just before this one saved it.
  save_bests(tab, [(:decanter, 41)])
  tab.reload()
  expect plaque(tab, :decanter) == "100% cat inside ★"
}

test "whatever another tab saves over this one's portraits, each container ends with the best" {
  set_time_limit(180s)
  tab = open_game()
  play(tab, 60, 45)
  pick(tab, "Decanter")
  play(tab, 24, 27)
  ours = [(Level.parcel, 100), (Level.decanter, 41), (Level.mug, 0)]
  for (their_level, _) in ours {
    for their_fit in [1, 40, 41, 42, 100] {
      save_bests(tab, [(their_level, Success(their_fit))])
      stored = Album.recover(tab.stored(:local, album_key) else "")
      for (level, fit) in ours {
        expect stored.best(level) == if level == their_level { max(fit, their_fit) } else { fit }
      }
    }
  }
}

test "a best that was written over unheard is put back before the next leap is compared with it" {
  set_time_limit(180s)
  tab = open_game()
  pick(tab, "Decanter")
  play(tab, 78, 75)
  save_bests(tab, [(:decanter, 5)], is_heard: false)
  play(tab, 24, 27)
  expect tab.is_visible("Your best is still 100%.")
  tab.reload()
  expect plaque(tab, :decanter) == "100% cat inside ★"
}
