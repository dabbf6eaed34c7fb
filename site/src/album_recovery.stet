// Reading a saved album, whose text may have been damaged.
part of album

// What was wrong with a saved album. `lost` can only list the containers that it still named.
pub data Damage { lost: List<Level> }

// There's nothing left to report once the last lost portrait has been replaced.
fn Damage.after_replacing(self, place: Level) -> Damage? {
  if @lost == [place] { none } else { Damage { lost: @lost.filter(other => other != place) } }
}

// Reads a saved album, and mends what it can.
pub fn Album.recover(saved: Str) -> Album {
  claim if json.try_decode<Album>(saved) is some(whole) {
    every name, was in whole.portraits {
      result.portraits.get(name) == was
        or any place: Level { place.name == name and was.is_mislabeled(place.room()) }
    }
  } else {
    result.damage is not none
  }

  // Whatever was saved, no whole cat is hung with a false label.
  claim every place: Level {
    if result.portrait(place) is some(hung) { not hung.is_mislabeled(place.room()) }
  }

  var album = salvage(saved)
  for i, place in Level.all {
    invariant every done in Level.all[..i] {
      if album.portrait(done) is some(hung) { not hung.is_mislabeled(done.room()) }
    }

    album = relabeled(album, place)
  }

  album
}

fn relabeled(take album: Album, place: Level) -> Album {
  claim if result.portrait(place) is some(hung) { not hung.is_mislabeled(place.room()) }
  claim every other: Level {
    other == place or result.portrait(other) == (old album).portrait(other)
  }

  portrait = copy album.portrait(place) else return album
  mended = portrait.remeasured(place.room())
  if mended == portrait { return album }
  var lost = copy album.damage?.lost else []
  if mended is some(kept) {
    album.portraits[place.name] = kept
  } else {
    _ = album.portraits.swap_remove(place.name)
    lost.push(place)
  }

  Album { ..album, damage: Damage { lost } }
}

// Reads all that can be read, so that damage to one portrait costs no other.
fn salvage(saved: Str) -> Album {
  whole = json.try_decode<Album>(saved)
  var portraits = copy whole?.portraits else Map(), lost = List<Level>()
  for place in Level.all {
    if portraits.has(place.name) { continue }
    entry = entry_for(place, saved) else continue
    if json.try_decode<Portrait>(entry) is some(portrait) {
      portraits[place.name] = portrait
    } else {
      lost.push(place)
    }
  }

  is_damaged = whole is none or not lost.is_empty()
  Album { portraits, damage: if is_damaged { Damage { lost } } else { none } }
}

// The text that's filed under a level's name. A parser wouldn't do, since the text around it may
// no longer be JSON. No string in a portrait has a brace.
fn entry_for(place: Level, saved: Str) -> Str? {
  entry = (try after_name(place, saved)).cut(':').1 else ""
  var depth = 0
  for i, byte in entry.bytes {
    if byte == '{' { depth += 1 }
    if byte == '}' {
      depth -= 1
      if depth <= 0 { return entry[..=i] }
    }
  }

  entry
}

// A quote in the middle of a word doesn't begin a name, or `"fis"bowl"` would pass for the bowl.
fn after_name(place: Level, saved: Str) -> Str? {
  var rest = saved
  loop {
    (before, after) = rest.cut_text("\"{place.name}\"")
    rest = try after
    word = before.cut_last('"').1 else ""
    if word.is_empty() or not word.bytes.all(byte => byte is 'a'..='z') { return rest }
  }
}
