import test_tabs { BrowserTab, css }
import ./colors { coats_at }
import ./other_tab { save_bests }
import ./player {
  caption_of, label, open_game, pick, plaque, play, scores, shown_aim, start_leap, waiting,
}
import ./portrait { Success }

with test_tabs

// Whether there's ginger fur low down in the middle of the decanter's picture.
fn is_decanter_full(tab: BrowserTab) -> Bool {
  coats_at(tab, "#visit-decanter", [(0.36, 0.76)]) == [:ginger]
}

test "a better leap replaces a portrait, and a worse one leaves it" {
  set_time_limit(180s)
  tab = open_game()
  pick(tab, "Decanter")
  play(tab, 24, 27)
  expect plaque(tab, :decanter) == "41% cat inside" and not is_decanter_full(tab)
  play(tab, 78, 75)
  expect tab.is_visible("A new best, up from 41%.") and is_decanter_full(tab)
  play(tab, 24, 27)
  expect label(tab) == ["41% cat inside", "A fine cork.", "Your best is still 100%."]
  tab.reload()
  expect plaque(tab, :decanter) == "100% cat inside ★" and is_decanter_full(tab)
  pick(tab, "Decanter")
  expect shown_aim(tab) == ["78°", "75"]
}

test "the plaques and the tally show what's saved" {
  tab = open_game()
  expect tab.is_visible("0 of 12 portraits · 0 gold")
  save_bests(tab, [(:parcel, 99), (:bowl, 77), (:vase, 1)])
  expect tab.is_visible("3 of 12 portraits · 1 gold")
  shown = [Level.parcel, Level.bowl, Level.mug, Level.vase].map(level => plaque(tab, level))
  expect shown == ["99% cat inside", "77% cat inside ★", "No cat yet", "1% cat inside"]
  save_bests(tab, Level.all.map(level => (level, Success(100))))
  expect tab.is_visible("Every frame is gold. The house is now officially full of cat.")
}

test "picking a container abandons a leap, and sets the aim of its best portrait" {
  tab = open_game()
  save_bests(tab, [(:mug, 30)])
  start_leap(tab, 60, 45)
  pick(tab, "Your mug")
  expect caption_of(tab) != waiting and shown_aim(tab) == ["11°", "22"]
  expect tab.texts(css("[aria-current=true] b")) == ["Your mug"]
  expect scores(tab) == ["30%", "59%"] and plaque(tab, :parcel) == "No cat yet"
}
