// Reading a saved shelf, whose text may have been damaged.
part of shelf

// Reads a saved shelf, and mends what it can.
pub fn Shelf.recover(saved: Str) -> Shelf {
  // Whatever was saved, no whole cat is kept with a label that's false of the shape it's shown in.
  claim every entry in result.entries {
    if entry.best is some(best) { not best.is_mislabeled(entry.shape().room()) }
  }

  // A lenient reader would skip a misspelled "best", and lose a portrait with no notice.
  relabeled(json.decode_strict<Shelf>(saved) catch _ { salvage(saved) })
}

fn relabeled(found: Shelf) -> Shelf {
  claim result.removed == found.removed and result.entries.size == found.entries.size
  claim every i, was in found.entries {
    result.entries[i].pot == was.pot
      and (result.entries[i].best == was.best or result.is_damaged)
      and result.entries[i].best == was.best?.remeasured(was.shape().room())
  }

  entries = found.entries.map(entry => Entry {
    pot: entry.pot,
    best: entry.best?.remeasured(entry.shape().room()),
  })

  Shelf {
    is_damaged: found.is_damaged or entries != found.entries,
    entries,
    removed: found.removed,
  }
}

// Reads each entry by itself, so that damage to one costs no other. A pot outlives its portrait. No
// name can be taken for a key, since a quote in a name is escaped.
fn salvage(saved: Str) -> Shelf {
  removed = leading<List<Text>>(saved.cut_text(`"removed":`).1 else "", ']') else []
  var salvaged = Shelf { entries: [], removed, is_damaged: true }
  for text in saved.split_text(`"pot":`)[1..] {
    entry = leading<Entry>(`{"pot":` + text, '}')
      else Entry { pot: leading<Pot>(text, '}') else continue }
    salvaged.put_back(entry, capacity)
  }

  salvaged
}

// The value at the start of a text, which ends at one of the text's `closer`s.
fn leading<T: Json + Owned>(text: Str, closer: u8) -> T? {
  for i, byte in text.bytes {
    if byte == closer and json.try_decode<T>(text[..=i]) is some(value) { return value }
  }

  none
}
