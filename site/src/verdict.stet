// The card that appears after a success.
import icons { Icon }
import ./container { Percent }
import ./download
import ./frames
import ./game { Verdict }
import ./picture { Picture }
import ./portrait { Success }
import ./stage { enter, focus_room }

// A player's own container has no goal, so nothing says whether it has room for more.
table remark(fit: Success, is_gold: Bool, is_own: Bool) -> Str {
  100     | _    | _     => "Entirely liquid."
  _       | true | _     => "It fits, so it sits."
  1..=19  | _    | _     => "Technically in it."
  20..=49 | _    | _     => "A fine cork."
  _       | _    | true  => "More in than out."
  _       | _    | false => "There's room for more cat."
}

// The leap's standing only holds until another tab changes the best.
fn comparison(shown: Verdict, best_now: Percent) -> Text {
  best_then = if shown.standing is :short_of(best) { best } else { shown.portrait.fit }
  if best_now == 0 { return "You have no best here." }
  if best_now != best_then { return "Your best is now {best_now}%." }
  match shown.standing {
    :first => "Your first portrait here."
    :beats(best) => "A new best, up from {best}%."
    :ties => "That equals your best."
    :short_of(best) => "Your best is still {best}%."
  }
}

pub view VerdictCard(shown: Verdict) {
  live is_hanging = frames.portrait_at(game.place) == shown.portrait

  is_gold = game.place.is_gold(shown.portrait.fit)

  <section class="verdict" class.on-right={game.place.room().facing() < 0.0} aria-label="Portrait">
    <figure class="print" class.gold={is_gold}>
      <Picture place={game.place} portrait={copy shown.portrait}/>
      <figcaption>
        <strong>"{shown.portrait.fit}% cat inside"</strong>
        <em>{remark(shown.portrait.fit, is_gold, game.place is :own(_))}</em>
        <small>{comparison(shown, game.best)}</small>
      </figcaption>
    </figure>
    <div class="buttons">
      <button
        class="save"
        aria-label="Save the picture"
        title="Save the picture"
        on.click={download.save_picture(game.place, shown.portrait)}
      >
        <Icon name={icons.download}/>
      </button>
      <button
        class.primary={not is_gold}
        on.click={
          game.call_back()
          focus_room()
        }
      >
        "Again"
      </button>
      if game.following is some(following) {
        <button class.primary={is_gold} on.click={enter(following)}>
          "Next"<Icon name={icons.arrow_right}/>
        </button>
      }
    </div>
    <div class="buttons hanging" role="status">
      if @is_hanging {
        <p>"Hanging in its frame"</p>
      } else {
        <button
          on.click={
            game.hang()
            focus_room()
          }
        >
          "Hang this one"
        </button>
      }
    </div>
  </section>
}
