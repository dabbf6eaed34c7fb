import ./samples { crate, cup, hourglass, jar, pot_of, pot_portrait, shelf_with }

fn three_pots() -> Shelf { shelf_with([(crate, 100), (hourglass, 63), (cup, 53)]) }

fn plaques(shelf: Shelf) -> List<Text> {
  shelf.entries.map(entry => "{entry.pot.design.name} {entry.fit()}")
}

test "only a better leap replaces a pot's portrait, and no other pot's" {
  var shelf = three_pots()
  expect shelf.offer(hourglass, pot_portrait(hourglass, 62)) == :short_of(63)
  expect shelf.offer(hourglass, pot_portrait(hourglass, 63)) == :ties
  expect shelf == three_pots()
  expect shelf.offer(hourglass, pot_portrait(hourglass, 64)) == :beats(63)
  expect plaques(shelf) == ["Crate 100", "Hourglass 64", "Cup 53"]
}

test "a thirteenth pot is refused, but a shape that's there is found even then" {
  var shelf = three_pots()
  for number in 4..=12 { expect shelf.add(jar(number)) == :added }
  full = copy shelf
  expect shelf.add(jar(13)) == :full
  other = Pot("other", Design { ..crate.design, name: "Other", glaze: :honey })
  expect shelf.add(other) == :already_there(crate) and shelf == full
  expect shelf.after(crate) == hourglass and shelf.after(jar(12)) is none
}

test "a new name and glaze keep the best, and a shape that differs by one starts with none" {
  var shelf = three_pots()
  expect shelf.restyle(cup, "Crate", :honey) and shelf.entry(cup)?.pot.design.glaze == :honey
  expect shelf.add(pot_of("Crate", [81, 100, 100, 100, 100, 100])) == :added
  expect plaques(shelf) == ["Crate 100", "Hourglass 63", "Crate 53", "Crate 0"]
}

test "nothing done to a removed pot reaches the one that's made again" {
  var shelf = three_pots()
  shelf.remove(crate.id)
  expect shelf.add(crate) == :was_removed
  expect shelf.add(Pot("again", crate.design)) == :added
  expect shelf.offer(crate, pot_portrait(crate, 100)) is none
  expect not shelf.restyle(crate, "Box", :honey)
  shelf.remove(crate.id)
  expect plaques(shelf) == ["Hourglass 63", "Cup 53", "Crate 0"]
}

test "a shelf that was written over gets back a lost pot in its place, a best and a removal" {
  var ours = three_pots(), theirs = Shelf()
  ours.remove(cup.id)
  for pot in [hourglass, cup, jar(1)] { _ = theirs.add(pot) }
  _ = theirs.offer(hourglass, pot_portrait(hourglass, 20))
  _ = theirs.offer(cup, pot_portrait(cup, 90))
  theirs.take_in(ours)
  expect plaques(theirs) == ["Crate 100", "Hourglass 63", "Jar 1 0"]
}

test "an earlier copy doesn't bring back a removed pot, or give its best to one made again" {
  var latest = three_pots()
  latest.remove(cup.id)
  if each(true, false) { _ = latest.add(Pot("again", cup.design)) }
  before = copy latest
  latest.take_in(three_pots())
  expect latest == before
}
