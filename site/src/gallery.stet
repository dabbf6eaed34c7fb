// The wall of best portraits, which is also how a container is chosen.
import ./game
import ./level { Level }
import ./picture { Picture }
import ./stage { enter }

pub view Gallery() {
  <section class="gallery" aria-labelledby="gallery">
    <header>
      <h2 id="gallery">"The gallery"</h2>
      <p class="hint">
        if game.portraits.gold_count() == Level.all.size {
          "Every frame is gold. The house is now officially full of cat."
        } else {
          "Each container's best portrait hangs here. Pick any one to play it."
        }
      </p>
    </header>
    <ul>
      for place in Level.all { <li><Frame place={place}/></li> }
    </ul>
  </section>
}

view Frame(place: Level) {
  live best = game.portraits.best(place)
  live is_gold = game.portraits.has_gold(place)

  <button
    class="plain"
    id="visit-{place.name}"
    aria-current={place == game.place}
    on.click={enter(place)}
  >
    <span class="frame" class.vacant={@best == 0} class.gold={@is_gold}>
      <Picture place={place} portrait={game.portraits.portrait(place)}/>
    </span>
    <span class="plaque">
      <b>{place.title}</b>
      <span>
        if @best == 0 { "No cat yet" } else { "{@best}% cat inside" }
        if @is_gold { <small role="img" aria-label="Gold frame">" ★"</small> }
      </span>
    </span>
  </button>
}

pub view DamageNotice() {
  damage = game.portraits.damage else return
  titles = damage.lost.map(place => place.title).join(", ")

  <p class="alert warning damage" role="alert">
    "The gallery that was saved in this browser was damaged. "
    if not damage.lost.is_empty() { "Couldn't be read: {titles}. " }
    "Any portrait that could be read is still there."
  </p>
}

pub view Tally() {
  <a class="tally" href="#gallery">
    "{game.portraits.portrait_count()} of {Level.all.size} portraits · {game.portraits.gold_count()} gold"
  </a>
}
