// The shelf that's saved in this browser. It has a key of its own, apart from the house's album,
// and a claim in app.stet keeps other code from writing it.
import storage
import ./design { Glaze, Name }
import ./portrait { Portrait, Standing }
import ./pot { Pot }
import ./shelf { Placing, Shelf }

live saved =
  storage.slot("cat-into-box.shelf", Shelf(), from_text: recover, on.outside_change: mend())

pub live shelf = @saved.value

// This is false from a save that fails until one that doesn't, which includes the earlier change.
pub live is_saved = not @saved.has_failed

// The shelf as this tab last saved it or heard of it. Storage has no lock, so another tab may write
// over a change that it hasn't seen. What's missing is then put back from here.
var known = Shelf()

fn recover(text: Str) -> Shelf? { Shelf.recover(text) }

// Another tab may have saved a change that this one hasn't yet heard of.
pub fn catch_up() { @saved.read_again() }

// This starts from the newest shelf that's saved, even if another tab saved it.
fn change<R: Owned>(make_change: pure fn(edit Shelf) -> R) -> R {
  earlier = copy @known
  answer = @saved.change(latest => {
    latest.take_in(earlier)
    make_change(edit latest)
  })

  @known = @shelf
  answer
}

fn mend() {
  // No tab saves damage, and saving over it now would hide it from the player.
  if @shelf.is_damaged { return }
  var mended = copy @shelf
  mended.take_in(@known)
  if mended == @shelf {
    @known = mended
  } else {
    change(_ => {})
  }
}

pub fn add(pot: Pot) -> Placing { change(latest => latest.add(pot)) }

// This does nothing if the pot has gone.
pub fn restyle(pot: Pot, name: Name, glaze: Glaze) {
  _ = change(latest => latest.restyle(pot, name, glaze))
}

pub fn remove(pot: Pot) { change(latest => latest.remove(pot.id)) }

pub fn offer(pot: Pot, portrait: Portrait) -> Standing? {
  proved require portrait.is_true_of(pot.design.shape.room())

  change(latest => latest.offer(pot, portrait))
}
