// The chosen portraits that are saved in this browser. Each frame has a key of its own, apart from
// the album and the shelf, so tabs that save at once can't write over a best or another frame.
import json
import storage
import ./choice { Choice, key_of, key_prefix }
import ./place { Place }

var texts = read_all()
live other_tabs = storage.watch(key_prefix, on.outside_change: @texts = read_all())

fn read_all() -> Map<Text, Text> {
  var found = Map<Text, Text>()
  for key in Storage.keys(:local) {
    if key.starts_with(key_prefix) and Storage.get(:local, key) is some(text) { found[key] = text }
  }

  found
}

pub fn choice_at(place: Place) -> Choice? {
  Choice.recover(try @texts.get(key_of(place)), place.room())
}

pub fn is_damaged(place: Place) -> Bool {
  text = @texts.get(key_of(place)) else return false
  mended = choice_at(place) else return true
  json.try_decode<Choice>(text) != mended
}

// With no choice, the frame goes back to its best. Returns false if the browser wouldn't save it,
// and then only this tab shows it.
pub fn set(place: Place, chosen: Choice?) -> Bool {
  claim before Storage.set(_, key, _) { key == key_of(place) }

  key = key_of(place)
  text = chosen.map(hung => json.encode(hung))
  if text is some(written) { @texts[key] = written } else { _ = @texts.swap_remove(key) }
  Storage.set(:local, key, text)
}
