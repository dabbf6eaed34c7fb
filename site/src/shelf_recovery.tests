import ./portrait { Success }
import ./samples { crate, cup, hourglass, sunk_in }

fn damaged(sound: Str, wrong: Str) -> Shelf {
  saved = json.encode(three_pots())
  expect saved.contains(sound)
  Shelf.recover(saved.replace(sound, wrong))
}

test "a sound shelf reads back as it was saved" {
  var shelf = three_pots()
  shelf.remove(crate.id)
  expect Shelf.recover(json.encode(shelf)) == shelf
  expect Shelf.recover(json.pretty(json.encode(shelf))) == shelf
}

// 201 is a height that can be made, but not the one that the best was won in.
test "a pot whose shape is damaged is lost, and costs no other" {
  found =
    damaged(`"height":200`, each(`"height":999`, `"height":201`, `"height":{{`, `"height:200`))
  expect plaques(found) == ["Crate 100", "Cup 53"] and found.is_damaged
}

test "a pot whose portrait is damaged stays, with no best" {
  found = damaged(`"best":{"fit":63`, each(`"best":{"fit":630`, `"bast":{"fit":63`, `"best":}}`))
  expect plaques(found) == ["Crate 100", "Hourglass 0", "Cup 53"] and found.is_damaged
}

test "no name confuses the salvage, and a removal outlasts damage" {
  name = each(`Zoë's "pot" {1} & #2`, `"pot":{"id":`, `}}],"removed":["`, `\`, "pot")
  var shelf = three_pots()
  expect shelf.restyle(crate, Name(name), :honey)
  shelf.remove(cup.id)
  found = Shelf.recover(json.encode(shelf).replace(`"height":200`, `"height":999`))
  expect found.entries == shelf.entries[..1] and found.removed == [cup.id]
}

fn sunk_portrait(pot: Pot) -> Portrait { sunk_in(pot.design.shape.room(), 60.0) }

// The middle pot has no best, and mustn't be given its neighbor's.
fn two_whole_cats() -> Shelf {
  var shelf = Shelf()
  for pot in [crate, hourglass, cup] { _ = shelf.add(pot) }
  for pot in [crate, cup] { _ = shelf.offer(pot, sunk_portrait(pot)) }
  shelf
}

fn expect_little_harm(shelf: Shelf, position: Int, wrong: u8) {
  var saved = json.encode(shelf).into_bytes()
  saved[position % saved.size] = wrong
  found = Shelf.recover(saved.utf8_lossy())
  expect shelf.entries.count(entry => not found.entries.has(entry)) <= 1
  expect found.entries.all(entry => shelf.entries.any(was => was.shape() == entry.shape()))
  expect found.is_damaged or found.entries.map(Entry.fit) == shelf.entries.map(Entry.fit)
}

test "one wrong character anywhere costs at most one pot" (position: u16, wrong: u8) {
  expect_little_harm(two_whole_cats(), position, wrong)
}

test "any of JSON's marks, at any position outside the outlines, costs at most one pot" {
  set_time_limit(3m)
  shelf = two_whole_cats()
  saved = json.encode(shelf)
  var is_in_outline = false
  for position, byte in saved.bytes {
    if byte == ']' { is_in_outline = false }
    if is_in_outline { continue }
    for wrong in `"{}[]:,\ 1x`.bytes { expect_little_harm(shelf, position, wrong) }
    is_in_outline = saved.bytes[..=position].ends_with(`"ring":[`)
  }
}

test "a shelf that's cut short keeps each whole entry, and says it's damaged" (length: u16) {
  saved = json.encode(three_pots())
  stump = saved[..Int(length) % saved.size]
  found = Shelf.recover(stump)
  expect found.entries.count(entry => entry.fit() > 0) == stump.split_text(`"ginger"}}`).size - 1
  expect found.is_damaged
}

test "a whole cat is read back with its true label, and a torn one keeps its best" (
  label: Success,
) {
  taken = sunk_portrait(cup)
  var shelf = Shelf(), torn = Portrait { ..taken, fit: label }
  torn.ring[3].y += 300_000
  _ = shelf.add(cup)
  _ = shelf.add(crate)
  _ = shelf.offer(cup, Portrait { ..taken, fit: label })
  _ = shelf.offer(crate, torn)
  found = Shelf.recover(json.encode(shelf))
  expect found.entries.map(entry => entry.best) == [taken, torn]
  expect found.is_damaged == (label != taken.fit)
}
