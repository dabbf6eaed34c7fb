import test_tabs { BrowserTab, css, wait }
import ./colors { all_over, colors_at, shown_in }
import ./container { Percent }
import ./other_tab { album_key, save_bests, save_shelf, shelf_key }
import ./player {
  caption_of, card_says, hang_this_one, in_its_frame, make, open_game, pick, play, play_as, playing,
  remove_pot, restyle, scores, settle, shelf_of, shown_aim, start_leap, tie_as_soot,
}
import ./pot { Pot }
import ./samples { crate, cup, hourglass, shelf_with, sunk_in }

with test_tabs

const parcel = "#visit-parcel"

test "a tie that's hung takes the frame in its own pose and coat, and survives a reload" {
  set_time_limit(5m)
  tab = tie_as_soot()
  tab.click(hang_this_one)
  expect card_says(tab) == in_its_frame and shown_in(tab, parcel) == "Soot 100% cat inside ★"
  hung = colors_at(tab, parcel, all_over)
  tab.reload()
  expect colors_at(tab, parcel, all_over) == hung and tab.is_visible("1 of 12 portraits · 1 gold")

  // With nothing saved, each of the two poses goes up by itself.
  for (angle, power, is_the_cards) in [(70, 60, true), (60, 45, false)] {
    for key in tab.stored_keys(:local) { tab.store(:local, key, none, is_heard: false) }
    tab.reload()
    play_as(tab, :soot, angle, power)
    expect (colors_at(tab, parcel, all_over) == hung) == is_the_cards
  }
}

test "a tie that isn't hung changes nothing" {
  set_time_limit(3m)
  tab = tie_as_soot()
  tab.click("Again")
  expect shown_in(tab, parcel) == "Ginger 100% cat inside ★"
  tab.reload()
  expect shown_in(tab, parcel) == "Ginger 100% cat inside ★"
}

test "the keyboard hangs the card's coat and not the one that's since been chosen, with no leap" {
  set_time_limit(5m)
  tab = tie_as_soot()
  tab.click("Cream")
  for _ in 0..10 {
    if not tab.is_focused(hang_this_one) { tab.press("shift+tab") }
  }

  expect tab.is_focused(hang_this_one)
  tab.press(each("space", "enter"))
  wait(400ms)
  expect card_says(tab) == in_its_frame and shown_in(tab, parcel) == "Soot 100% cat inside ★"
  expect caption_of(tab) == "Settled, with 100% of the cat inside." and tab.is_focused(css("#room"))
}

test "a new best takes a chosen portrait's place, and a miss doesn't" {
  set_time_limit(5m)
  tab = open_game()
  play_as(tab, :ginger, 22, 67)
  expect tab.is_visible("There's room for more cat.")
  play_as(tab, :silver, 22, 67)
  tab.click(hang_this_one)
  expect shown_in(tab, parcel) == "Silver 91% cat inside"
  play_as(tab, :soot, 60, 45)
  expect card_says(tab) == in_its_frame and shown_in(tab, parcel) == "Soot 100% cat inside ★"
  play(tab, 50, 50)
  expect tab.count(css(".verdict")) == 0 and shown_in(tab, parcel) == "Soot 100% cat inside ★"
}

test "a pot's chosen portrait outlasts a new name and glaze, but not the pot" {
  set_time_limit(5m)
  tab = open_game()
  make(tab, cup)
  play_as(tab, :ginger, 20, 20)
  expect tab.is_visible("More in than out.") and card_says(tab) == in_its_frame
  play_as(tab, :cream, 60, 30)
  tab.click(hang_this_one)
  restyle(tab, "Beaker", :cobalt)
  expect card_says(tab) == in_its_frame
  tab.reload()
  expect shown_in(tab, ".shelf") == "Cream 53% cat inside" and tab.count(css(".frame.vacant")) == 12
  pick(tab, "Beaker")
  remove_pot(tab)
  make(tab, cup)
  expect shown_in(tab, ".shelf") == "No cat yet"
  expect not tab.stored_keys(:local).any(key => key.starts_with(key_prefix))
}

test "a portrait that's hung in one tab shows in another, whose card offers its own again" {
  set_time_limit(5m)
  (one, two) = (open_game(), open_game())
  for tab in [one, two] { pick(tab, "Mixing bowl") }
  play_as(one, :ginger, 27, 84)
  play_as(two, :silver, 27, 84)
  expect card_says(one) == in_its_frame
  two.click(hang_this_one)
  expect card_says(one) == hang_this_one
  for tab in [one, two] {
    expect shown_in(tab, "#visit-bowl") == "Silver 77% cat inside ★"
  }

  for tab in [one, two] { tab.reload() }
  for tab in [one, two] {
    expect shown_in(tab, "#visit-bowl") == "Silver 77% cat inside ★"
  }
}

test "a worse portrait can be hung, and the best, its gold and its aim stay" {
  set_time_limit(5m)
  tab = open_game()
  pick(tab, "Decanter")
  play_as(tab, :ginger, 78, 75)
  album = tab.stored(:local, album_key)
  play_as(tab, :silver, 24, 27)
  tab.click(hang_this_one)
  tab.reload()
  pick(tab, "Decanter")
  expect shown_in(tab, "#visit-decanter") == "Silver 41% cat inside ★"
  expect scores(tab) == ["100%", "100%"]
  expect shown_aim(tab) == ["78°", "75"]
  expect tab.is_visible("1 of 12 portraits · 1 gold")

  // This beats the cat in the frame, but it isn't a new best.
  play_as(tab, :ginger, 78, 75)
  expect card_says(tab) == hang_this_one
    and shown_in(tab, "#visit-decanter") == "Silver 41% cat inside ★"
  expect tab.stored(:local, album_key) == album
  tab.click(hang_this_one)
  expect shown_in(tab, "#visit-decanter") == "Ginger 100% cat inside ★"
}

// This leaves a card with the button, for a cat that's worse than the best.
fn fall_short_in_the_cup(tab: BrowserTab) {
  pick(tab, "Cup")
  play_as(tab, :cream, 20, 20)
  expect card_says(tab) == hang_this_one
}

test "hanging doesn't bring back a removed pot, or reach one made again, even unheard" {
  set_time_limit(3m)
  tab = open_game()
  var shelf = shelf_with([(cup, 60)])
  save_shelf(tab, shelf)
  fall_short_in_the_cup(tab)
  shelf.remove(cup.id)
  is_made_again = each(false, true)
  if is_made_again { _ = shelf.add(Pot("again", cup.design)) }
  save_shelf(tab, shelf, is_heard: false)
  tab.click(hang_this_one)
  expect playing(tab) == "Delivery box" and tab.has_text(css(".notice"), "no longer on your shelf")
  tab.reload()
  expect shelf_of(tab) == if is_made_again { ["Cup No cat yet"] } else { [] }
  expect not tab.stored_keys(:local).any(key => key.starts_with(key_prefix))
}

test "a portrait is hung over a best that this tab hasn't heard of, and gives way to the next" {
  set_time_limit(3m)
  tab = open_game()
  save_shelf(tab, shelf_with([(cup, 60), (crate, 5)]))
  fall_short_in_the_cup(tab)
  save_shelf(tab, shelf_with([(cup, 70), (crate, 5)]), is_heard: false)
  tab.click(hang_this_one)
  tab.reload()
  expect shelf_of(tab) == ["Cup 53% cat inside", "Crate 5% cat inside"]

  // A tab that's running an earlier version knows nothing of the choice.
  save_shelf(tab, shelf_with([(cup, 71), (crate, 5)]))
  expect shelf_of(tab) == ["Cup 71% cat inside", "Crate 5% cat inside"]
}

test "three tabs that hang at the same time change only their own frames, and no best" {
  set_time_limit(5m)
  (one, two, three) = (open_game(), open_game(), open_game())
  save_shelf(one, shelf_with([(cup, 60), (crate, 5)]))
  save_bests(one, [(:parcel, 95), (:bowl, 30), (:decanter, 90)])
  for (tab, title, angle, power) in [
    (one, "Cup", 20, 20),
    (two, "Decanter", 24, 27),
    (three, "Delivery box", 22, 67),
  ] {
    tab.reload()
    pick(tab, title)
    start_leap(tab, angle, power)
  }

  for tab in [one, two, three] { settle(tab) }
  save_bests(two, [(:parcel, 95), (:bowl, 30), (:decanter, 99)], is_heard: false)
  bests = [album_key, shelf_key].map(key => one.stored(:local, key))
  for tab in [one, two, three] { tab.click(hang_this_one) }
  for tab in [one, two, three] {
    expect tab.texts(css("li:not(:has(.vacant)) .plaque")) == [
      "Delivery box 91% cat inside",
      "Mixing bowl 30% cat inside",
      "Decanter 41% cat inside",
      "Cup 53% cat inside",
      "Crate 5% cat inside",
    ]
  }

  expect [album_key, shelf_key].map(key => one.stored(:local, key)) == bests
}

test "if nothing can be saved, a portrait is hung for now, and the player is told" {
  set_time_limit(5m)
  tab = open_game()
  tab.set_storage_full(true)
  frame = each(parcel, ".shelf")
  if frame != parcel { make(tab, cup) }
  (angle, power, fit) = if frame == parcel { (22, 67, 91) } else { (20, 20, 53) }
  play_as(tab, :ginger, angle, power)
  play_as(tab, :silver, angle, power)
  tab.click(hang_this_one)
  expect shown_in(tab, frame) == "Silver {fit}% cat inside"
  expect tab.has_text(css(".notice"), "wouldn't save that portrait")
  expect scores(tab)[0] == "{fit}%"
  tab.set_storage_full(false)
  play_as(tab, :soot, angle, power)
  tab.click(hang_this_one)
  expect tab.count(css(".notice")) == 0
}

// A whole cat that's low in its container, as another tab would have hung it.
fn choice_for(place: Place) -> Choice {
  Choice { portrait: sunk_in(place.room(), 20.0), best: 100 }
}

test "a damaged choice is put right or gives way to the best, and costs no other frame" {
  set_time_limit(3m)
  tab = open_game()
  save_bests(tab, [(:parcel, 100), (:bowl, 77)])
  save_shelf(tab, shelf_with([(cup, 60)]))
  places: List<Place> = [:house(:parcel), :house(:bowl), :own(cup)]
  for place in places {
    tab.store(:local, key_of(place), json.encode(choice_for(place)))
  }

  plaques = css("li:not(:has(.vacant)) .plaque")
  hung = tab.texts(plaques)
  expect tab.count(css(".damage")) == 0 and hung[2] != "Cup 60% cat inside"

  var relabeled = choice_for(:house(:parcel))
  relabeled.portrait.fit = 97
  tab.store(:local, key_of(:house(:parcel)), json.encode(relabeled))
  tab.store(:local, key_of(:own(cup)), "hairball")
  tab.reload()
  expect tab.texts(plaques) == [hung[0], hung[1], "Cup 60% cat inside"]
  expect tab.has_text(css(".damage"), "Not as you hung it: Delivery box, Cup.")
  fall_short_in_the_cup(tab)
  tab.click(hang_this_one)
  expect tab.has_text(css(".damage"), "Not as you hung it: Delivery box.")
}

test "a choice outlasts damage to its best, and then a first portrait goes up by itself" {
  set_time_limit(3m)
  tab = open_game()
  chosen = choice_for(:house(:parcel))
  tab.store(:local, key_of(:house(:parcel)), json.encode(chosen))
  tab.store(:local, album_key, "hairball")
  tab.reload()
  expect shown_in(tab, parcel) == "Ginger {chosen.portrait.fit}% cat inside"
  play_as(tab, :silver, 22, 67)
  expect card_says(tab) == in_its_frame and shown_in(tab, parcel) == "Silver 91% cat inside"
}

const not_saved = "Your changes couldn't be saved on this device."

// This leaves Silver in the frame, over Ginger's best, and a browser that will save nothing more.
fn hang_silver_and_fill_storage(tab: BrowserTab, angle: Int, power: Int) {
  play_as(tab, :ginger, angle, power)
  play_as(tab, :silver, angle, power)
  tab.click(hang_this_one)
  tab.set_storage_full(true)
}

test "a new best that can't be saved leaves the saved portrait that was hung" {
  set_time_limit(5m)
  tab = open_game()
  hang_silver_and_fill_storage(tab, 22, 67)
  play_as(tab, :soot, 60, 45)
  expect shown_in(tab, parcel) == "Soot 100% cat inside ★" and tab.has_text(css("body"), not_saved)
  tab.reload()
  pick(tab, "Delivery box")
  expect scores(tab)[0] == "91%"
  expect shown_in(tab, parcel) == "Silver 91% cat inside"
  tab.set_storage_full(false)
  play_as(tab, :soot, 60, 45)
  expect shown_in(tab, parcel) == "Soot 100% cat inside ★"
  tab.reload()
  expect shown_in(tab, parcel) == "Soot 100% cat inside ★"
}

test "a pot's hung portrait outlasts a new best and a removal that can't be saved" {
  set_time_limit(5m)
  tab = open_game()
  make(tab, hourglass)
  hang_silver_and_fill_storage(tab, 10, 35)
  play(tab, 60, 85)
  expect shelf_of(tab) == ["Hourglass 100% cat inside"] and tab.has_text(css("body"), not_saved)
  tab.reload()
  expect shown_in(tab, ".shelf") == "Silver 63% cat inside"
  pick(tab, "Hourglass")
  remove_pot(tab)
  expect shelf_of(tab) == [] and tab.has_text(css("body"), not_saved)
  tab.reload()
  expect shown_in(tab, ".shelf") == "Silver 63% cat inside"
}

// Each way that a player can change what's saved. `random_steps` also tries any that's added later.
type Change =
  | best_in_the_house
  | first_after_damage
  | best_on_the_shelf
  | hanging
  | removal
  | new_name
  | new_pot
  | new_coat
  | sound_off
  | random_steps

// The Delivery box and the Cup each have a best and a hung portrait. The Decanter has lost its
// best.
fn open_with_hung_portraits() -> BrowserTab {
  tab = open_game()
  save_bests(tab, [(:parcel, 60)])
  save_shelf(tab, shelf_with([(cup, 40)]))
  hung: List<(Place, Percent)> = [(:house(:parcel), 60), (:house(:decanter), 100), (:own(cup), 40)]
  for (place, best) in hung {
    tab.store(:local, key_of(place), json.encode(Choice { ..choice_for(place), best }))
  }

  tab
}

fn carry_out(tab: BrowserTab, change: Change) {
  pick(tab, match change {
    :best_in_the_house => "Delivery box"
    :first_after_damage => "Decanter"
    else => "Cup"
  })

  match change {
    :best_in_the_house => play(tab, 22, 67)
    :first_after_damage => play(tab, 24, 27)
    :best_on_the_shelf => play(tab, 20, 20)
    :hanging => {
      play(tab, 20, 20)
      play_as(tab, :silver, 20, 20)
      tab.click(hang_this_one)
    }
    :removal => { remove_pot(tab) }
    :new_name => {
      tab.click("Change name or glaze")
      tab.type("Name", "Beaker")
      tab.click("Save")
    }
    :new_pot => make(tab, crate)
    :new_coat => tab.click("Soot")
    :sound_off => tab.click("Sound is on")
    :random_steps => tab.run_random_steps(40)
  }
}

fn all_saved(tab: BrowserTab) -> List<(Text, Text?)> {
  tab.stored_keys(:local).map(key => (copy key, tab.stored(:local, key)))
}

test "whatever a player does while saves fail, all that was saved stays as it was" {
  set_time_limit(10m)
  tab = open_with_hung_portraits()
  saved = all_saved(tab)
  tab.set_storage_full(true)
  carry_out(tab, each(Change.all))
  expect saved.size == 5 and all_saved(tab) == saved
}

// A new pot saves the shelf, and a first portrait in the bowl saves the album.
fn free_storage_and_save(tab: BrowserTab, place: Place) {
  tab.set_storage_full(false)
  if place is :own(_) { return make(tab, crate) }
  pick(tab, "Mixing bowl")
  play(tab, 27, 84)
}

test "a hung portrait is erased once a later save has taken in the change that took it down" {
  set_time_limit(10m)
  cases: List<(Change, Place)> = [
    (:best_in_the_house, :house(:parcel)),
    (:first_after_damage, :house(:decanter)),
    (:best_on_the_shelf, :own(cup)),
    (:removal, :own(cup)),
  ]

  (change, place) = each(cases)
  tab = open_with_hung_portraits()
  tab.set_storage_full(true)
  carry_out(tab, change)
  free_storage_and_save(tab, place)
  plaques = tab.texts(css(".plaque"))
  expect tab.stored(:local, key_of(place)) is none
  expect tab.stored_keys(:local).count(key => key.starts_with(key_prefix)) == 2
  tab.reload()
  expect tab.texts(css(".plaque")) == plaques
}

test "an unsaved best stays up while other tabs hang portraits, and never erases a newer one" {
  set_time_limit(5m)
  tab = open_with_hung_portraits()
  tab.set_storage_full(true)
  carry_out(tab, :first_after_damage)
  tab.set_storage_full(false)
  tab.store(:local, key_of(:house(:mug)), json.encode(choice_for(:house(:mug))))
  expect card_says(tab) == in_its_frame
    and shown_in(tab, "#visit-decanter") == "Ginger 41% cat inside"

  place = Place.house(:decanter)
  newer = json.encode(Choice { ..choice_for(place), best: 99 })
  tab.store(:local, key_of(place), newer, is_heard: each(true, false))
  free_storage_and_save(tab, place)
  expect tab.stored(:local, key_of(place)) == newer
}
