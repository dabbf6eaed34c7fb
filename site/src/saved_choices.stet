// The chosen portraits that are saved in this browser. Each frame has a key of its own, apart from
// the album and the shelf, so tabs that save at once can't write over a best or another frame.
import json
import storage
import ./hung_portrait { HungPortrait, key_of, key_prefix }
import ./place { Place }
import ./saved_album
import ./saved_shelf

var texts = read_all()
live other_tabs = storage.watch(key_prefix, on.outside_change: read_again())

// A choice that has come down in this tab, but whose text is still saved.
data Outgoing { place: Place, text: Text }

var outgoing = Map<Text, Outgoing>()

fn read_all() -> Map<Text, Text> {
  var found = Map<Text, Text>()
  for key in Storage.keys(:local) {
    if key.starts_with(key_prefix) and Storage.get(:local, key) is some(text) { found[key] = text }
  }

  found
}

fn read_again() {
  @texts = read_all()
  @texts.retain((key, text) => @outgoing.get(key)?.text != text)
}

pub fn hung_at(place: Place) -> HungPortrait? {
  HungPortrait.recover(try @texts.get(key_of(place)), place.room())
}

pub fn is_damaged(place: Place) -> Bool {
  text = @texts.get(key_of(place)) else return false
  mended = hung_at(place) else return true
  json.try_decode<HungPortrait>(text) != mended
}

// Returns false if the browser wouldn't save it, and then only this tab shows it.
pub fn set(place: Place, hung: HungPortrait) -> Bool {
  claim before Storage.set(_, key, text) { key == key_of(place) and text is not none }

  (key, text) = (key_of(place), json.encode(hung))
  @texts[key] = text
  is_saved = Storage.set(:local, key, text)
  if is_saved { _ = @outgoing.swap_remove(key) }
  is_saved
}

// This follows a new best or a removal. Full storage refuses those but still lets a key be erased,
// so the choice stays saved until they are, which may be with a later save or never.
pub fn take_down(place: Place) {
  key = key_of(place)
  _ = @texts.swap_remove(key)
  if Storage.get(:local, key) is some(text) { @outgoing[key] = Outgoing { place, text } }
}

// Whether all that this tab has done to the container and its best is saved.
fn is_up_to_date(place: Place) -> Bool {
  if place is :house(_) { saved_album.is_saved } else { saved_shelf.is_saved }
}

task erase_outgoing {
  run while @outgoing.any((_, gone) => is_up_to_date(gone.place))

  for _, gone in copy @outgoing { erase(gone) }
}

fn erase(gone: Outgoing) {
  claim before Storage.set(_, key, _) {
    key == key_of(gone.place) and last is_up_to_date(gone.place) returned true
  }

  if not is_up_to_date(gone.place) { return }
  key = key_of(gone.place)
  _ = @outgoing.swap_remove(key)

  // Another tab may have hung a portrait there since.
  if Storage.get(:local, key) == gone.text { _ = Storage.set(:local, key, none) }
}
