import ./level { Level }
import ./portrait { Success }
import ./samples { block_portrait, sunk_in }

test "a hung portrait stays up until the best that it was hung over is beaten" {
  hung = HungPortrait { portrait: block_portrait(:jar, 20), best: 60 }
  (same, better) = (block_portrait(:jar, 60), block_portrait(:jar, 61))
  expect framed(same, hung) == hung.portrait and framed(better, hung) == better
  expect framed(same, none) == same and framed(none, none) is none

  // Damage to the album may cost the best, but it doesn't cost the hung portrait.
  expect framed(none, hung) == hung.portrait
}

test "a hung portrait is read back with its true label, whatever label was saved" (
  level: Level,
  depth: Percent,
  label: Success,
) {
  taken = Portrait { ..sunk_in(level.room(), 10.0 + F64(depth)), coat: :soot }
  saved = json.encode(HungPortrait { portrait: Portrait { ..taken, fit: label }, best: 100 })
  expect HungPortrait.recover(saved, level.room()) == HungPortrait { portrait: taken, best: 100 }
}

test "a hung portrait is dropped if it's unreadable, torn or nowhere near its container" {
  room = Level.parcel.room()
  var hung = HungPortrait { portrait: sunk_in(room, 60.0), best: 100 }
  saved = json.encode(hung)
  expect HungPortrait.recover(saved, room) == hung
  expect HungPortrait.recover(saved[..saved.size - 1], room) is none
  expect HungPortrait.recover(saved, Level.vase.room()) is none
  hung.portrait.ring[3].y += 300_000
  expect HungPortrait.recover(json.encode(hung), room) is none
}
