// Reading a saved album, whose text may have been damaged.
part of album

// What was wrong with a saved album. `lost` can only list the containers that it still named.
pub data Damage { lost: List<Level> }

// There's nothing left to report once the last lost portrait has been replaced.
fn Damage.after_replacing(self, level: Level) -> Damage? {
  if @lost == [level] { none } else { Damage { lost: @lost.filter(other => other != level) } }
}

// Reads a saved album, and mends what it can.
pub fn Album.recover(saved: Str) -> Album {
  claim if json.try_decode<Album>(saved) is some(whole) {
    every name, was in whole.portraits {
      result.portraits.get(name) == was
        or any level: Level { level.name == name and was.is_mislabeled(level.room()) }
    }
  } else {
    result.damage is not none
  }

  // Whatever was saved, no whole cat is kept with a false label.
  claim every level: Level {
    if result.portrait(level) is some(best) { not best.is_mislabeled(level.room()) }
  }

  var album = salvage(saved)
  for i, level in Level.all {
    invariant every done in Level.all[..i] {
      if album.portrait(done) is some(best) { not best.is_mislabeled(done.room()) }
    }

    album = relabeled(album, level)
  }

  album
}

fn relabeled(take album: Album, level: Level) -> Album {
  claim if result.portrait(level) is some(best) { not best.is_mislabeled(level.room()) }
  claim every other: Level {
    other == level or result.portrait(other) == (old album).portrait(other)
  }

  portrait = copy album.portrait(level) else return album
  mended = portrait.remeasured(level.room())
  if mended == portrait { return album }
  var lost = copy album.damage?.lost else []
  if mended is some(kept) {
    album.portraits[level.name] = kept
  } else {
    _ = album.portraits.swap_remove(level.name)
    lost.push(level)
  }

  Album { ..album, damage: Damage { lost } }
}

// Reads all that can be read, so that damage to one portrait costs no other.
fn salvage(saved: Str) -> Album {
  whole = json.try_decode<Album>(saved)
  var portraits = copy whole?.portraits else Map(), lost = List<Level>()
  for level in Level.all {
    if portraits.has(level.name) { continue }
    entry = entry_for(level, saved) else continue
    if json.try_decode<Portrait>(entry) is some(portrait) {
      portraits[level.name] = portrait
    } else {
      lost.push(level)
    }
  }

  is_damaged = whole is none or not lost.is_empty()
  Album { portraits, damage: if is_damaged { Damage { lost } } else { none } }
}

// The text that's filed under a level's name. A parser wouldn't do, since the text around it may
// no longer be JSON. No string in a portrait has a brace.
fn entry_for(level: Level, saved: Str) -> Str? {
  entry = (try after_name(level, saved)).cut(':').1 else ""
  var depth = 0
  for i, byte in entry.bytes {
    if byte == '{' { depth += 1 }
    if byte == '}' {
      depth -= 1
      if depth <= 0 { return entry[..=i] }
    }
  }

  entry
}

// A quote in the middle of a word doesn't begin a name, or `"fis"bowl"` would pass for the bowl.
fn after_name(level: Level, saved: Str) -> Str? {
  var rest = saved
  loop {
    (before, after) = rest.cut_text("\"{level.name}\"")
    rest = try after
    word = before.cut_last('"').1 else ""
    if word.is_empty() or not word.bytes.all(byte => byte is 'a'..='z') { return rest }
  }
}
