// The player's own containers, and the best portrait in each.
import json { Json }
import ./container { Percent }
import ./design { Design, Glaze, Name }
import ./portrait { Portrait, Standing }
import ./pot { Pot }
import ./shape { Shape }

part shelf_recovery

pub const capacity = 12

pub data Entry { pot: Pot, best: Portrait? = none }
pub Entry is Json

pub fn Entry.shape(self) -> Shape { @pot.design.shape }

// This is 0 until there has been a success.
pub fn Entry.fit(self) -> Percent { @best?.fit else 0 }

// The oldest entry is first. `removed` has the id of every pot that has been taken off.
pub type Shelf {
  pub readonly entries: List<Entry>,
  pub readonly removed: List<Text>,
  pub readonly is_damaged: Bool = false,
}
  claim @entries.size <= 12
  // The six numbers are the container.
  // allow(slow-guard): there are only twelve entries.
  claim every later in 0..@entries.size {
    every earlier in 0..later { @entries[earlier].shape() != @entries[later].shape() }
  }
  // A pot that has been removed stays removed.
  // allow(slow-guard): there are only twelve entries.
  claim every entry in @entries { not @removed.has(entry.pot.id) }
  claim every method {
    every id in old @removed { @removed.has(id) }
  }
  claim every method { @keeps_the_bests_of(old self) }

pub Shelf is Json { skip is_damaged }

pub fn Shelf.new() -> Shelf { Shelf { entries: [], removed: [] } }

// Until it's removed, each pot keeps its shape, and only loses its portrait to a better one.
pub spec fn Shelf.keeps_the_bests_of(self, earlier: Shelf) -> Bool {
  every was in earlier.entries {
    @removed.has(was.pot.id) or any now in @entries {
      now.pot.id == was.pot.id
        and now.pot.design.shape == was.pot.design.shape
        and (now.best == was.best or now.fit() > was.fit())
    }
  }
}

fn Shelf.position(self, sought: Pot) -> Size? {
  @entries.find_where(entry => entry.pot.is_same(sought))
}

// This has the pot's present name and glaze, and is none if the pot has gone.
pub fn Shelf.entry(self, sought: Pot) -> read Entry? { @entries[try @position(sought)] }

pub fn Shelf.after(self, current: Pot) -> Pot? { @entries.get((try @position(current)) + 1)?.pot }

pub type Placing = added | already_there(Pot) | full | was_removed

pub fn Shelf.add(edit self, pot: Pot) -> Placing {
  spec is_new = every entry in old @entries { entry.pot.design.shape != pot.design.shape }
  claim match result {
    :added => is_new and @entries == old @entries + [Entry { pot, best: none }]
    :already_there(twin) => twin.design.shape == pot.design.shape
      and any entry in @entries { entry.pot == twin }
    :full => is_new and @entries.size == 12
    :was_removed => @removed.has(pot.id)
  }

  claim result == :added or identical(self, old self)
  claim @removed == old @removed

  if @removed.has(pot.id) { return :was_removed }
  if @entries.first_where(entry => entry.shape() == pot.design.shape) is some(twin) {
    return :already_there(twin.pot)
  }

  if @entries.size == capacity { return :full }
  @entries.push(Entry { pot })
  :added
}

// Returns false if the pot has gone.
pub fn Shelf.restyle(edit self, pot: Pot, name: Name, glaze: Glaze) -> Bool {
  claim result == any entry in old @entries { entry.pot.is_same(pot) }
  claim @removed == old @removed and @entries.size == old @entries.size
  claim every i, was in old @entries {
    if was.pot.is_same(pot) {
      @entries[i].best == was.best
        and @entries[i].pot.is_same(pot)
        and @entries[i].pot.design.name == name
        and @entries[i].pot.design.glaze == glaze
    } else {
      @entries[i] == was
    }
  }

  at = @position(pot) else return false
  @entries[at].pot = Pot(pot.id, Design { shape: pot.design.shape, name, glaze })
  true
}

pub fn Shelf.remove(edit self, id: Str) {
  claim @entries == old @entries.filter(entry => entry.pot.id != id)
  claim every other: Text {
    @removed.has(other) == (other == id or old @removed.has(other))
  }

  @entries.retain(entry => entry.pot.id != id)
  if not @removed.has(id) { @removed.push(id) }
}

// Keeps the portrait if it's the pot's best so far, or returns none if the pot has gone.
pub fn Shelf.offer(edit self, pot: Pot, portrait: Portrait) -> Standing? {
  claim (result is not none) == any entry in old @entries { entry.pot.is_same(pot) }
  claim @removed == old @removed and @entries.size == old @entries.size

  // No other pot, and so no other shape, ever gets the portrait.
  claim every i, was in old @entries {
    is_chosen = was.pot.id == pot.id and was.pot.design.shape == pot.design.shape
    is_best = is_chosen and portrait.fit > (was.best?.fit else 0)
    @entries[i] == if is_best { Entry { pot: was.pot, best: portrait } } else { was }
  }

  claim every was in old @entries {
    if was.pot.is_same(pot) { result == Standing.of(portrait.fit, was.fit()) }
  }

  at = try @position(pot)
  best = @entries[at].fit()
  if portrait.fit > best { @entries[at].best = portrait }
  Standing.of(portrait.fit, best)
}

// Adds what an earlier copy of the shelf has and this one lacks, as it may if two tabs saved at
// once. Names and glazes stay as they are here.
pub fn Shelf.take_in(edit self, known: Shelf) {
  claim every id: Text {
    @removed.has(id) == (old @removed.has(id) or known.removed.has(id))
  }

  claim every was in known.entries { @has_no_use_for(was) }
  claim every now in @entries { (old self).vouches_for(now) or known.vouches_for(now) }

  for id in known.removed { @remove(id) }
  for at, was in known.entries { @put_back(was, at) }
}

spec fn Shelf.has_no_use_for(self, was: Entry) -> Bool {
  @removed.has(was.pot.id)
    or (any now in @entries { now.shape() == was.shape() and now.fit() >= was.fit() })
    or (@entries.size == 12 and every now in @entries { now.shape() != was.shape() })
}

// Whether this shelf has the same best in the same shape.
spec fn Shelf.vouches_for(self, now: Entry) -> Bool {
  any was in @entries { was.shape() == now.shape() and was.best == now.best }
}

fn Shelf.put_back(edit self, was: Entry, at: Size) {
  if @removed.has(was.pot.id) { return }
  if @entries.find_where(entry => entry.shape() == was.shape()) is some(twin) {
    if was.fit() > @entries[twin].fit() { @entries[twin].best = was.best }
  } else if @entries.size < capacity {
    @entries.insert(min(at, @entries.size), was)
  }
}
