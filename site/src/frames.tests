import test_tabs { BrowserTab, css, role, wait }
import ./colors { all_over, colors_at, parcel_frame, shown_in }
import ./other_tab {
  album_key, erase_all, hung_count, save_bests, save_hung, save_shelf, shelf_key,
}
import ./player {
  caption_of, card_says, hang_this_one, in_its_frame, make, open_game, pick, play, play_as, playing,
  remove_pot, restyle, scores, settle, shelf_of, shown_aim, start_leap, tie_as_soot,
}
import ./pot { Pot }
import ./samples { crate, cup, low_cat_for, shelf_with }

with test_tabs

test "a tie that's hung takes the frame in its own pose and coat, and survives a reload" {
  set_time_limit(5m)
  tab = tie_as_soot()
  tab.click(hang_this_one)
  expect card_says(tab) == in_its_frame and shown_in(tab, parcel_frame) == "Soot 100% cat inside ★"
  painted = colors_at(tab, parcel_frame, all_over)
  tab.reload()
  expect colors_at(tab, parcel_frame, all_over) == painted
    and tab.is_visible("1 of 12 portraits · 1 gold")

  // With nothing saved, each of the two poses goes up by itself.
  for (angle, power, is_the_cards) in [(70, 60, true), (60, 45, false)] {
    erase_all(tab, is_heard: false)
    tab.reload()
    play_as(tab, :soot, angle, power)
    expect (colors_at(tab, parcel_frame, all_over) == painted) == is_the_cards
  }
}

test "a tie that isn't hung changes nothing" {
  set_time_limit(3m)
  tab = tie_as_soot()
  tab.click("Again")
  expect shown_in(tab, parcel_frame) == "Ginger 100% cat inside ★"
  tab.reload()
  expect shown_in(tab, parcel_frame) == "Ginger 100% cat inside ★"
}

test "the keyboard hangs the card's coat and not the one that's since been chosen, with no leap" {
  set_time_limit(5m)
  tab = tie_as_soot()
  tab.click("Cream")
  for _ in 0..10 {
    if not tab.is_focused(hang_this_one) { tab.press("shift+tab") }
  }

  expect tab.is_focused(hang_this_one)
  tab.press(each("space", "enter"))
  wait(400ms)
  expect card_says(tab) == in_its_frame and shown_in(tab, parcel_frame) == "Soot 100% cat inside ★"
  expect caption_of(tab) == "Settled, with 100% of the cat inside." and tab.is_focused(css("#room"))
}

test "a new best takes a hung portrait's place, and a miss doesn't" {
  set_time_limit(5m)
  tab = open_game()
  play_as(tab, :ginger, 22, 67)
  expect tab.is_visible("There's room for more cat.")
  play_as(tab, :silver, 22, 67)
  tab.click(hang_this_one)
  expect shown_in(tab, parcel_frame) == "Silver 91% cat inside"
  play_as(tab, :soot, 60, 45)
  expect card_says(tab) == in_its_frame and shown_in(tab, parcel_frame) == "Soot 100% cat inside ★"
  play(tab, 50, 50)
  expect tab.count(css(".verdict")) == 0 and shown_in(tab, parcel_frame) == "Soot 100% cat inside ★"
}

test "a pot's hung portrait outlasts a new name and glaze, but not the pot" {
  set_time_limit(5m)
  tab = open_game()
  make(tab, cup)
  play_as(tab, :ginger, 20, 20)
  expect tab.is_visible("More in than out.") and card_says(tab) == in_its_frame
  play_as(tab, :cream, 60, 30)
  tab.click(hang_this_one)
  restyle(tab, "Beaker", :cobalt)
  expect card_says(tab) == in_its_frame
  tab.reload()
  expect shown_in(tab, ".shelf") == "Cream 53% cat inside" and tab.count(css(".frame.vacant")) == 12
  pick(tab, "Beaker")
  remove_pot(tab)
  make(tab, cup)
  expect shown_in(tab, ".shelf") == "No cat yet"
  expect hung_count(tab) == 0
}

test "a portrait that's hung in one tab shows in another, whose card offers its own again" {
  set_time_limit(5m)
  (one, two) = (open_game(), open_game())
  for tab in [one, two] { pick(tab, "Mixing bowl") }
  play_as(one, :ginger, 27, 84)
  play_as(two, :silver, 27, 84)
  expect card_says(one) == in_its_frame
  two.click(hang_this_one)
  expect card_says(one) == hang_this_one
  for tab in [one, two] {
    expect shown_in(tab, "#visit-bowl") == "Silver 77% cat inside ★"
  }

  for tab in [one, two] { tab.reload() }
  for tab in [one, two] {
    expect shown_in(tab, "#visit-bowl") == "Silver 77% cat inside ★"
  }
}

test "a worse portrait can be hung, and the best, its gold and its aim stay" {
  set_time_limit(5m)
  tab = open_game()
  pick(tab, "Decanter")
  play_as(tab, :ginger, 78, 75)
  album = tab.stored(:local, album_key)
  play_as(tab, :silver, 24, 27)
  tab.click(hang_this_one)
  tab.reload()
  pick(tab, "Decanter")
  expect shown_in(tab, "#visit-decanter") == "Silver 41% cat inside ★"
  expect scores(tab) == ["100%", "100%"]
  expect shown_aim(tab) == ["78°", "75"]
  expect tab.is_visible("1 of 12 portraits · 1 gold")

  // This beats the cat in the frame, but it isn't a new best.
  play_as(tab, :ginger, 78, 75)
  expect card_says(tab) == hang_this_one
    and shown_in(tab, "#visit-decanter") == "Silver 41% cat inside ★"
  expect tab.stored(:local, album_key) == album
  tab.click(hang_this_one)
  expect shown_in(tab, "#visit-decanter") == "Ginger 100% cat inside ★"
}

fn filled_frames(tab: BrowserTab) -> List<Text> { tab.texts(css("li:not(:has(.vacant)) .plaque")) }

// This leaves a card with the button, for a cat that's worse than the best.
fn fall_short_in_the_cup(tab: BrowserTab) {
  pick(tab, "Cup")
  play_as(tab, :cream, 20, 20)
  expect card_says(tab) == hang_this_one
}

test "hanging doesn't bring back a removed pot, or reach one made again, even unheard" {
  set_time_limit(3m)
  tab = open_game()
  var shelf = shelf_with([(cup, 60)])
  save_shelf(tab, shelf)
  fall_short_in_the_cup(tab)
  shelf.remove(cup.id)
  is_made_again = each(false, true)
  if is_made_again { _ = shelf.add(Pot("again", cup.design)) }
  save_shelf(tab, shelf, is_heard: false)
  tab.click(hang_this_one)
  expect playing(tab) == "Delivery box" and tab.has_text(css(".notice"), "no longer on your shelf")
  tab.reload()
  expect shelf_of(tab) == if is_made_again { ["Cup No cat yet"] } else { [] }
  expect hung_count(tab) == 0
}

test "a portrait is hung over a best that this tab hasn't heard of, and gives way to the next" {
  set_time_limit(3m)
  tab = open_game()
  save_shelf(tab, shelf_with([(cup, 60), (crate, 5)]))
  fall_short_in_the_cup(tab)
  save_shelf(tab, shelf_with([(cup, 70), (crate, 5)]), is_heard: false)
  tab.click(hang_this_one)
  tab.reload()
  expect shelf_of(tab) == ["Cup 53% cat inside", "Crate 5% cat inside"]

  // A tab that's running an earlier version knows nothing of hanging.
  save_shelf(tab, shelf_with([(cup, 71), (crate, 5)]))
  expect shelf_of(tab) == ["Cup 71% cat inside", "Crate 5% cat inside"]
}

test "three tabs that hang at the same time change only their own frames, and no best" {
  set_time_limit(5m)
  (one, two, three) = (open_game(), open_game(), open_game())
  save_shelf(one, shelf_with([(cup, 60), (crate, 5)]))
  save_bests(one, [(:parcel, 95), (:bowl, 30), (:decanter, 90)])
  for (tab, title, angle, power) in [
    (one, "Cup", 20, 20),
    (two, "Decanter", 24, 27),
    (three, "Delivery box", 22, 67),
  ] {
    tab.reload()
    pick(tab, title)
    start_leap(tab, angle, power)
  }

  for tab in [one, two, three] { settle(tab) }
  save_bests(two, [(:parcel, 95), (:bowl, 30), (:decanter, 99)], is_heard: false)
  bests = [album_key, shelf_key].map(key => one.stored(:local, key))
  for tab in [one, two, three] { tab.click(hang_this_one) }
  for tab in [one, two, three] {
    expect filled_frames(tab) == [
      "Delivery box 91% cat inside",
      "Mixing bowl 30% cat inside",
      "Decanter 41% cat inside",
      "Cup 53% cat inside",
      "Crate 5% cat inside",
    ]
  }

  expect [album_key, shelf_key].map(key => one.stored(:local, key)) == bests
}

test "a damaged hung portrait is put right or gives way to the best, and costs no other frame" {
  set_time_limit(3m)
  tab = open_game()
  save_bests(tab, [(:parcel, 100), (:bowl, 77)])
  save_shelf(tab, shelf_with([(cup, 60)]))
  places: List<Place> = [:house(:parcel), :house(:bowl), :own(cup)]
  for place in places { save_hung(tab, place, low_cat_for(place)) }

  before = filled_frames(tab)
  expect tab.count(css(".damage")) == 0 and before[2] != "Cup 60% cat inside"

  var relabeled = low_cat_for(:house(:parcel))
  relabeled.portrait.fit = 97
  save_hung(tab, :house(:parcel), relabeled)
  tab.store(:local, key_of(:own(cup)), "hairball")
  tab.reload()
  expect filled_frames(tab) == [before[0], before[1], "Cup 60% cat inside"]
  expect tab.has_text(css(".damage"), "Not as you hung it: Delivery box, Cup.")
  fall_short_in_the_cup(tab)
  tab.click(hang_this_one)
  expect tab.has_text(css(".damage"), "Not as you hung it: Delivery box.")
}

test "a hung portrait outlasts damage to its best, and then a first portrait goes up by itself" {
  set_time_limit(3m)
  tab = open_game()
  hung = low_cat_for(:house(:parcel))
  save_hung(tab, :house(:parcel), hung)
  tab.store(:local, album_key, "hairball")
  tab.reload()
  expect shown_in(tab, parcel_frame) == "Ginger {hung.portrait.fit}% cat inside"
  play_as(tab, :silver, 22, 67)
  expect card_says(tab) == in_its_frame and shown_in(tab, parcel_frame) == "Silver 91% cat inside"
}

fn hang_91_over_100() -> BrowserTab {
  tab = open_game()
  play_as(tab, :ginger, 60, 45)
  play_as(tab, :silver, 22, 67)
  tab.click(hang_this_one)
  expect card_says(tab) == in_its_frame and shown_in(tab, parcel_frame) == "Silver 91% cat inside ★"
  tab
}

test "if another tab erases all that's saved, the best is put back, and the hung portrait isn't" {
  set_time_limit(3m)
  tab = hang_91_over_100()
  erase_all(tab)
  expect shown_in(tab, parcel_frame) == "Ginger 100% cat inside ★"
  expect card_says(tab) == hang_this_one
  tab.reload()
  expect shown_in(tab, parcel_frame) == "Ginger 100% cat inside ★"
}

test "a lower number for the best that was saved with a hung portrait takes it down, unnoticed" {
  set_time_limit(3m)
  tab = hang_91_over_100()
  key = key_of(:house(:parcel))
  text = tab.stored(:local, key) else panic("a portrait was just hung")
  tab.store(:local, key, text.replace(`"best":100`, `"best":10`), is_heard: false)
  tab.reload()
  expect shown_in(tab, parcel_frame) == "Ginger 100% cat inside ★" and tab.count(role(:alert)) == 0
}
