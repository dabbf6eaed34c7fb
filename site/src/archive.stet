// The album that's saved in this browser. A claim in app.stet keeps other code from writing it.
import storage
import ./album { Album, Portrait, Standing }
import ./level { Level }

live saved = storage.slot("cat-into-box.album", Album(), from_text: recover)
pub live portraits = @saved.value

fn recover(text: Str) -> Album? { Album.recover(text) }

// This starts from the newest album that's saved, even if another tab saved it.
pub fn offer(place: Level, portrait: Portrait) -> Standing {
  proved require portrait.is_true_of(place)

  @saved.change(latest => latest.offer(place, portrait))
}
