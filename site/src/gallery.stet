// The wall of portraits, which is also how a container is chosen.
import ./frames
import ./game
import ./level { Level }
import ./picture { Picture }
import ./place { Place }
import ./saved_album
import ./saved_shelf
import ./shelf { capacity }
import ./stage { enter }

pub view Gallery() {
  <section class="gallery" aria-labelledby="gallery">
    <header>
      <h2 id="gallery">"The gallery"</h2>
      <p class="hint">
        if saved_album.album.gold_count() == Level.all.size {
          "Every frame is gold. The house is now officially full of cat."
        } else {
          "Each container's best portrait hangs here, or the one you chose. Pick any one to play it."
        }
      </p>
    </header>
    <ul>
      for level in Level.all {
        <li><Frame place={:house(level)} id="visit-{level.name}"/></li>
      }
    </ul>
  </section>
}

pub view YourShelf() {
  <section class="gallery shelf" aria-labelledby="shelf">
    <header>
      <h2 id="shelf">"Your shelf"</h2>
      <p class="hint">
        if saved_shelf.shelf.entries.is_empty() {
          "What else would the cat fit? Containers that you make will hang here."
        } else {
          "{saved_shelf.shelf.entries.size} of {capacity} containers of your own. Pick any one to play it."
        }
      </p>
    </header>
    if not saved_shelf.shelf.entries.is_empty() {
      <ul>
        for entry in saved_shelf.shelf.entries key entry.shape().code() {
          <li><Frame place={:own(entry.pot)}/></li>
        }
      </ul>
    }
  </section>
}

view Frame(place: Place, ...button) {
  live portrait = frames.portrait_at(place)
  live fit = @portrait?.fit else 0
  // The gold is the frame's, so it stays whichever portrait is hung there.
  live is_gold = place.is_gold(frames.best_at(place)?.fit else 0)

  <button class="plain" aria-current={place == game.place} on.click={enter(place)} ...>
    <span class="frame" class.vacant={@fit == 0} class.gold={@is_gold}>
      <Picture place={place} portrait={@portrait}/>
    </span>
    <span class="plaque">
      <b>{place.title()}</b>
      <span>
        if @fit == 0 { "No cat yet" } else { "{@fit}% cat inside" }
        if @is_gold { <small role="img" aria-label="Gold frame">" ★"</small> }
      </span>
    </span>
  </button>
}

pub view DamageNotice() {
  live places =
    Level.all.map(Place.house) + saved_shelf.shelf.entries.map(entry => Place.own(entry.pot))
  live spoiled = @places.filter(place => frames.is_hung_portrait_damaged(place)).map(Place.title)

  if saved_album.album.damage is none and not saved_shelf.shelf.is_damaged and @spoiled.is_empty() {
    return
  }

  titles = (saved_album.album.damage?.lost else []).map(level => level.title).join(", ")

  <p class="alert warning damage" role="alert">
    "The gallery that was saved in this browser was damaged. "
    if not titles.is_empty() { "Couldn't be read: {titles}. " }
    if saved_shelf.shelf.is_damaged { "Part of your shelf couldn't be read as it was saved. " }
    if not @spoiled.is_empty() { "Not as you hung it: {@spoiled.join(", ")}. " }
    "Any portrait that could be read is still there."
  </p>
}

pub view Tally() {
  <a class="tally" href="#gallery">
    "{saved_album.album.portrait_count()} of {Level.all.size} portraits · {saved_album.album.gold_count()} gold"
  </a>
}
