// Which portrait is in each container's frame. It's the best, unless the player has hung another.
// All that a player does to change that goes through `offer`, `hang` or `remove`.
import json
import storage
import ./hung_portrait { HungPortrait, framed, key_of, key_prefix }
import ./notice
import ./place { Place }
import ./portrait { Portrait, Standing }
import ./pot { Pot }
import ./saved_album
import ./saved_shelf

pub fn portrait_at(place: Place) -> Portrait? { framed(best_at(place), hung_at(place)) }

// A first portrait or a new best goes up by itself. This returns none if the pot has gone, which
// this tab may only now have learned.
pub fn offer(place: Place, portrait: Portrait) -> Standing? {
  proved require portrait.is_true_of(place.room())

  standing = match place {
    :house(level) => saved_album.offer(level, portrait)
    :own(pot) => try saved_shelf.offer(pot, portrait)
  }

  if standing is :first | :beats(_) { take_down(place) }
  standing
}

// The portrait stays up until the best of this moment is beaten, even if another tab set that best.
pub fn hang(place: Place, portrait: Portrait) {
  catch_up(place)
  if place is :own(pot) and saved_shelf.shelf.entry(pot) is none { return }
  is_saved = put_up(place, HungPortrait { portrait, best: best_at(place)?.fit else 0 })
  if is_saved { notice.withdraw(:hanging_not_saved) } else { notice.show(:hanging_not_saved) }
}

pub fn remove(pot: Pot) {
  saved_shelf.remove(pot)
  take_down(:own(pot))
}

// The bests. The house's are in the saved album, and the pots' are on the saved shelf.

pub fn best_at(place: Place) -> Portrait? {
  match place {
    :house(level) => saved_album.album.portrait(level)
    :own(pot) => saved_shelf.shelf.entry(pot)?.best
  }
}

fn catch_up(place: Place) {
  if place is :house(_) { saved_album.catch_up() } else { saved_shelf.catch_up() }
}

// Whether all that this tab has done to the container and its best is saved.
fn is_up_to_date(place: Place) -> Bool {
  if place is :house(_) { saved_album.is_saved } else { saved_shelf.is_saved }
}

// The hung portraits. Each frame has a storage key of its own, apart from the album and the shelf,
// so tabs that save at once can't write over a best or another frame.

var texts = read_all()
live other_tabs = storage.watch(key_prefix, on.outside_change: read_again())

// A hung portrait that has come down in this tab, but whose text is still saved.
data Outgoing { place: Place, text: Text }

var outgoing = Map<Text, Outgoing>()

fn read_all() -> Map<Text, Text> {
  var found = Map<Text, Text>()
  for key in Storage.keys(:local) {
    if key.starts_with(key_prefix) and Storage.get(:local, key) is some(text) { found[key] = text }
  }

  found
}

fn read_again() {
  @texts = read_all()
  @texts.retain((key, text) => @outgoing.get(key)?.text != text)
}

fn hung_at(place: Place) -> HungPortrait? {
  HungPortrait.recover(try @texts.get(key_of(place)), place.room())
}

pub fn is_hung_portrait_damaged(place: Place) -> Bool {
  text = @texts.get(key_of(place)) else return false
  mended = hung_at(place) else return true
  json.try_decode<HungPortrait>(text) != mended
}

// Returns false if the browser wouldn't save it, and then only this tab shows it.
fn put_up(place: Place, hung: HungPortrait) -> Bool {
  claim before Storage.set(_, key, text) { key == key_of(place) and text is not none }

  (key, text) = (key_of(place), json.encode(hung))
  @texts[key] = text
  is_saved = Storage.set(:local, key, text)
  if is_saved { _ = @outgoing.swap_remove(key) }
  is_saved
}

// Full storage refuses a new best or a removal but still lets a key be erased. So the hung portrait
// stays saved until that change is, which may be with a later save or never.
fn take_down(place: Place) {
  key = key_of(place)
  _ = @texts.swap_remove(key)
  if Storage.get(:local, key) is some(text) { @outgoing[key] = Outgoing { place, text } }
}

task erase_outgoing {
  run while @outgoing.any((_, gone) => is_up_to_date(gone.place))

  for _, gone in copy @outgoing { erase(gone) }
}

fn erase(gone: Outgoing) {
  claim before Storage.set(_, key, _) {
    key == key_of(gone.place) and last is_up_to_date(gone.place) returned true
  }

  if not is_up_to_date(gone.place) { return }
  key = key_of(gone.place)
  _ = @outgoing.swap_remove(key)

  // Another tab may have hung a portrait there since.
  if Storage.get(:local, key) == gone.text { _ = Storage.set(:local, key, none) }
}
