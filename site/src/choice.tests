import ./level { Level }
import ./portrait { Success }
import ./samples { block_portrait, sunk_in }

test "a chosen portrait stays up until the best that it was hung over is beaten" {
  chosen = Choice { portrait: block_portrait(:jar, 20), best: 60 }
  (same, better) = (block_portrait(:jar, 60), block_portrait(:jar, 61))
  expect framed(same, chosen) == chosen.portrait and framed(better, chosen) == better
  expect framed(same, none) == same and framed(none, none) is none

  // Damage to the album may cost the best, but it doesn't cost the choice.
  expect framed(none, chosen) == chosen.portrait
}

test "a choice is read back with its true label, whatever label was saved" (
  place: Level,
  depth: Percent,
  label: Success,
) {
  taken = Portrait { ..sunk_in(place.room(), 10.0 + F64(depth)), coat: :soot }
  saved = json.encode(Choice { portrait: Portrait { ..taken, fit: label }, best: 100 })
  expect Choice.recover(saved, place.room()) == Choice { portrait: taken, best: 100 }
}

test "a choice is dropped if it's unreadable, torn or nowhere near its container" {
  scene = Level.parcel.room()
  var chosen = Choice { portrait: sunk_in(scene, 60.0), best: 100 }
  saved = json.encode(chosen)
  expect Choice.recover(saved, scene) == chosen
  expect Choice.recover(saved[..saved.size - 1], scene) is none
  expect Choice.recover(saved, Level.vase.room()) is none
  chosen.portrait.ring[3].y += 300_000
  expect Choice.recover(json.encode(chosen), scene) is none
}
