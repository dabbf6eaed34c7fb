// Writes to the browser's storage, as another tab would.
import json
import test_tabs { BrowserTab }
import ./aim { Aim }
import ./album { Album, Success }
import ./level { Level }
import ./samples { block_portrait }
import ./shelf { Shelf }

// Players have these keys, so they're spelled out here and not taken from the code.
pub const album_key = "cat-into-box.album"
pub const shelf_key = "cat-into-box.shelf"

pub fn save_bests(tab: BrowserTab, fits: [(Level, Success)], is_heard: Bool = true) {
  var saved = Album()
  for (place, fit) in fits {
    _ = saved.offer(place, block_portrait(place, fit, chosen: Aim { angle: 11, power: 22 }))
  }

  tab.store(:local, album_key, json.encode(saved), is_heard: is_heard)
}

pub fn save_shelf(tab: BrowserTab, shelf: Shelf, is_heard: Bool = true) {
  tab.store(:local, shelf_key, json.encode(shelf), is_heard: is_heard)
}
