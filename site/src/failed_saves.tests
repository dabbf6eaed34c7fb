// What's shown, and what stays saved, when the browser will save nothing more.
import json
import test_tabs { BrowserTab, css }
import ./colors { parcel_frame, shown_in }
import ./container { Percent }
import ./hung_portrait { HungPortrait, key_of }
import ./other_tab { hung_count, save_bests, save_hung, save_shelf }
import ./place { Place }
import ./player {
  card_says, hang_this_one, in_its_frame, make, open_game, pick, play, play_as, remove_pot, scores,
  shelf_of,
}
import ./samples { crate, cup, hourglass, low_cat_for, shelf_with }

with test_tabs

const not_saved = "Your changes couldn't be saved on this device."

test "if nothing can be saved, a portrait is hung for now, and the player is told" {
  set_time_limit(5m)
  tab = open_game()
  tab.set_storage_full(true)
  frame = each(parcel_frame, ".shelf")
  if frame != parcel_frame { make(tab, cup) }
  (angle, power, fit) = if frame == parcel_frame { (22, 67, 91) } else { (20, 20, 53) }
  play_as(tab, :ginger, angle, power)
  play_as(tab, :silver, angle, power)
  tab.click(hang_this_one)
  expect shown_in(tab, frame) == "Silver {fit}% cat inside"
  expect tab.has_text(css(".notice"), "wouldn't save that portrait")
  expect scores(tab)[0] == "{fit}%"
  tab.set_storage_full(false)
  play_as(tab, :soot, angle, power)
  tab.click(hang_this_one)
  expect tab.count(css(".notice")) == 0
}

// This leaves Silver in the frame, over Ginger's best, and a browser that will save nothing more.
fn hang_silver_and_fill_storage(tab: BrowserTab, angle: Int, power: Int) {
  play_as(tab, :ginger, angle, power)
  play_as(tab, :silver, angle, power)
  tab.click(hang_this_one)
  tab.set_storage_full(true)
}

test "a new best that can't be saved leaves the saved portrait that was hung" {
  set_time_limit(5m)
  tab = open_game()
  hang_silver_and_fill_storage(tab, 22, 67)
  play_as(tab, :soot, 60, 45)
  expect shown_in(tab, parcel_frame) == "Soot 100% cat inside ★"
    and tab.has_text(css("body"), not_saved)
  tab.reload()
  pick(tab, "Delivery box")
  expect scores(tab)[0] == "91%"
  expect shown_in(tab, parcel_frame) == "Silver 91% cat inside"
  tab.set_storage_full(false)
  play_as(tab, :soot, 60, 45)
  expect shown_in(tab, parcel_frame) == "Soot 100% cat inside ★"
  tab.reload()
  expect shown_in(tab, parcel_frame) == "Soot 100% cat inside ★"
}

test "a pot's hung portrait outlasts a new best and a removal that can't be saved" {
  set_time_limit(5m)
  tab = open_game()
  make(tab, hourglass)
  hang_silver_and_fill_storage(tab, 10, 35)
  play(tab, 60, 85)
  expect shelf_of(tab) == ["Hourglass 100% cat inside"] and tab.has_text(css("body"), not_saved)
  tab.reload()
  expect shown_in(tab, ".shelf") == "Silver 63% cat inside"
  pick(tab, "Hourglass")
  remove_pot(tab)
  expect shelf_of(tab) == [] and tab.has_text(css("body"), not_saved)
  tab.reload()
  expect shown_in(tab, ".shelf") == "Silver 63% cat inside"
}

// Each way that a player can change what's saved. `random_steps` also tries any that's added later.
type Change =
  | best_in_the_house
  | first_after_damage
  | best_on_the_shelf
  | hanging
  | removal
  | new_name
  | new_pot
  | new_coat
  | sound_off
  | random_steps

// The Delivery box and the Cup each have a best and a hung portrait. The Decanter has lost its
// best.
fn open_with_hung_portraits() -> BrowserTab {
  tab = open_game()
  save_bests(tab, [(:parcel, 60)])
  save_shelf(tab, shelf_with([(cup, 40)]))
  hung: List<(Place, Percent)> = [(:house(:parcel), 60), (:house(:decanter), 100), (:own(cup), 40)]
  for (place, best) in hung {
    save_hung(tab, place, HungPortrait { ..low_cat_for(place), best })
  }

  tab
}

fn carry_out(tab: BrowserTab, change: Change) {
  pick(tab, match change {
    :best_in_the_house => "Delivery box"
    :first_after_damage => "Decanter"
    else => "Cup"
  })

  match change {
    :best_in_the_house => play(tab, 22, 67)
    :first_after_damage => play(tab, 24, 27)
    :best_on_the_shelf => play(tab, 20, 20)
    :hanging => {
      play(tab, 20, 20)
      play_as(tab, :silver, 20, 20)
      tab.click(hang_this_one)
    }
    :removal => { remove_pot(tab) }
    :new_name => {
      tab.click("Change name or glaze")
      tab.type("Name", "Beaker")
      tab.click("Save")
    }
    :new_pot => make(tab, crate)
    :new_coat => tab.click("Soot")
    :sound_off => tab.click("Sound is on")
    :random_steps => tab.run_random_steps(40)
  }
}

fn all_saved(tab: BrowserTab) -> List<(Text, Text?)> {
  tab.stored_keys(:local).map(key => (copy key, tab.stored(:local, key)))
}

test "whatever a player does while saves fail, all that was saved stays as it was" {
  set_time_limit(10m)
  tab = open_with_hung_portraits()
  saved = all_saved(tab)
  tab.set_storage_full(true)
  carry_out(tab, each(Change.all))
  expect saved.size == 5 and all_saved(tab) == saved
}

// A new pot saves the shelf, and a first portrait in the bowl saves the album.
fn free_storage_and_save(tab: BrowserTab, place: Place) {
  tab.set_storage_full(false)
  if place is :own(_) { return make(tab, crate) }
  pick(tab, "Mixing bowl")
  play(tab, 27, 84)
}

test "a hung portrait is erased once a later save has taken in the change that took it down" {
  set_time_limit(10m)
  cases: List<(Change, Place)> = [
    (:best_in_the_house, :house(:parcel)),
    (:first_after_damage, :house(:decanter)),
    (:best_on_the_shelf, :own(cup)),
    (:removal, :own(cup)),
  ]

  (change, place) = each(cases)
  tab = open_with_hung_portraits()
  tab.set_storage_full(true)
  carry_out(tab, change)
  free_storage_and_save(tab, place)
  plaques = tab.texts(css(".plaque"))
  expect tab.stored(:local, key_of(place)) is none
  expect hung_count(tab) == 2
  tab.reload()
  expect tab.texts(css(".plaque")) == plaques
}

test "an unsaved best stays up while other tabs hang portraits, and never erases a newer one" {
  set_time_limit(5m)
  tab = open_with_hung_portraits()
  tab.set_storage_full(true)
  carry_out(tab, :first_after_damage)
  tab.set_storage_full(false)
  save_hung(tab, :house(:mug), low_cat_for(:house(:mug)))
  expect card_says(tab) == in_its_frame
    and shown_in(tab, "#visit-decanter") == "Ginger 41% cat inside"

  place = Place.house(:decanter)
  newer = json.encode(HungPortrait { ..low_cat_for(place), best: 99 })
  tab.store(:local, key_of(place), newer, is_heard: each(true, false))
  free_storage_and_save(tab, place)
  expect tab.stored(:local, key_of(place)) == newer
}
