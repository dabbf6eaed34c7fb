// The album that's saved in this browser, which is to the house what saved_shelf.stet is to the
// player's own containers. A claim in app.stet keeps other code from writing it.
import storage
import ./album { Album }
import ./level { Level }
import ./portrait { Portrait, Standing }

live saved =
  storage.slot("cat-into-box.album", Album(), from_text: recover, on.outside_change: offer_again())

pub live album = @saved.value

// This is false from a save that fails until one that doesn't, which includes the earlier change.
pub live is_saved = not @saved.has_failed

type Best { level: Level, portrait: Portrait }
  claim @portrait.is_true_of(@level.room())

// The portraits that this tab has saved. Storage has no lock, so another tab may write over one
// that it hasn't seen. It's then offered again.
var own_bests = Map<Level, Best>()

fn recover(text: Str) -> Album? { Album.recover(text) }

// Another tab may have saved a best that this one hasn't yet heard of.
pub fn catch_up() { @saved.read_again() }

// This starts from the newest album that's saved, even if another tab saved it.
pub fn offer(level: Level, portrait: Portrait) -> Standing {
  proved require portrait.is_true_of(level.room())

  standing = @saved.change(latest => latest.offer(level, portrait))
  if standing is :first | :beats(_) { @own_bests[level] = Best { level, portrait } }
  standing
}

fn offer_again() {
  for own in @own_bests.values() {
    if own.portrait.fit > @album.best(own.level) { _ = offer(own.level, own.portrait) }
  }
}
