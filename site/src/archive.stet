// The album that's saved in this browser. A claim in app.stet keeps other code from writing it.
import storage
import ./album { Album, Portrait, Standing }
import ./level { Level }

pub const key = "cat-into-box.album"

live saved = storage.slot(key, Album())
pub live portraits = @saved.value

// This starts from the newest album that's saved, even if another tab saved it.
pub fn offer(place: Level, portrait: Portrait) -> Standing {
  proved require portrait.is_true_of(place)

  @saved.change(latest => latest.offer(place, portrait))
}
