// Reads and writes the browser's storage, as another tab would.
import json
import test_tabs { BrowserTab }
import ./aim { Aim }
import ./album { Album }
import ./hung_portrait { HungPortrait, key_of, key_prefix }
import ./level { Level }
import ./place { Place }
import ./portrait { Success }
import ./samples { block_portrait }
import ./shelf { Shelf }

// Players have these keys, so they're spelled out here and not taken from the code.
pub const album_key = "cat-into-box.album"
pub const shelf_key = "cat-into-box.shelf"

pub fn save_bests(tab: BrowserTab, fits: [(Level, Success)], is_heard: Bool = true) {
  var saved = Album()
  for (level, fit) in fits {
    _ = saved.offer(level, block_portrait(level, fit, aim: Aim { angle: 11, power: 22 }))
  }

  tab.store(:local, album_key, json.encode(saved), is_heard: is_heard)
}

pub fn save_shelf(tab: BrowserTab, shelf: Shelf, is_heard: Bool = true) {
  tab.store(:local, shelf_key, json.encode(shelf), is_heard: is_heard)
}

pub fn save_hung(tab: BrowserTab, place: Place, hung: HungPortrait) {
  tab.store(:local, key_of(place), json.encode(hung))
}

// How many frames have a hung portrait saved.
pub fn hung_count(tab: BrowserTab) -> Int {
  tab.stored_keys(:local).count(key => key.starts_with(key_prefix))
}

pub fn erase_all(tab: BrowserTab, is_heard: Bool = true) {
  for key in tab.stored_keys(:local) { tab.store(:local, key, none, is_heard: is_heard) }
}
