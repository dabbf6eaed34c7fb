import ./portrait { Success }
import ./samples { block_portrait, sunk_in }
import ./squeeze

// "bowl" is part of "fishbowl", so this has both.
const filled = [Level.parcel, Level.fishbowl, Level.bowl, Level.decanter]

fn four_portraits() -> Album {
  var album = Album()
  for i, level in filled { _ = album.offer(level, block_portrait(level, 75 + i)) }
  album
}

fn bests(album: Album) -> List<Int> { filled.map(level => Int(album.best(level))) }

test "a sound album reads back as it was saved" (offers: List<(Level, Success)>) {
  var album = Album()
  for (level, fit) in offers { _ = album.offer(level, block_portrait(level, fit)) }
  expect Album.recover(json.encode(album)) == album
}

test "a damaged portrait is named, and the sound ones beside it are kept" {
  saved = json.encode(four_portraits()).replace(
    `"fit":77`,
    each(
      `"fit":770`,
      `"fit":0`,
      `"fit":"77"`,
      `"fat":77`,
      `"fit":7x`,
      `"fit":{{`,
      `"fit":}}`,
      `"fit:77`,
    ),
  )

  album = Album.recover(saved)
  expect bests(album) == [75, 76, 0, 78] and album.damage == Damage { lost: [:bowl] }
}

test "damage is reported until each lost portrait has been replaced" {
  saved = json.encode(four_portraits()).replace(`"fit":75`, "").replace(`"fit":77`, "")
  var album = Album.recover(saved)
  _ = album.offer(:jar, portrait_of(5))
  expect album.damage == Damage { lost: [:parcel, :bowl] }
  _ = album.offer(:bowl, portrait_of(5))
  expect album.damage == Damage { lost: [:parcel] }
  _ = album.offer(:parcel, portrait_of(5))
  expect album.damage is none
}

test "an album that was laid out by hand is recovered too" {
  saved = json.pretty(json.encode(four_portraits()).replace(`"fit":75`, `"fit":750`))
  expect bests(Album.recover(saved)) == [0, 76, 77, 78]
}

test "damage outside the portraits costs none of them" {
  saved = json.encode(four_portraits()).replace(`"portraits"`, each(`"portrait"`, `portraits`))
  expect bests(Album.recover(saved)) == [75, 76, 77, 78]
}

type Ascii = u8 where it < 128

fn expect_little_harm(position: Int, wrong: u8) {
  album = four_portraits()
  var saved = json.encode(album).into_bytes()
  saved[position % saved.size] = wrong
  recovered = Album.recover(saved.utf8_lossy())
  expect filled.count(level => recovered.portrait(level) != album.portrait(level)) <= 1
}

test "one wrong character anywhere costs at most one portrait" (position: u16, wrong: Ascii) {
  expect_little_harm(position, wrong)
}

// Nearly all of the text is the cats' outlines, so a random position seldom lands anywhere else.
test "any of JSON's marks, at any position outside the outlines, costs at most one portrait" {
  set_time_limit(2m)
  var is_in_outline = false
  for position, byte in json.encode(four_portraits()).bytes {
    if byte == ']' { is_in_outline = false }
    if is_in_outline { continue }
    for wrong in `"{}[]:,\ 1x`.bytes { expect_little_harm(position, wrong) }
    is_in_outline = byte == '['
  }
}

test "an album that's cut short keeps each whole portrait, and says it's damaged" (length: u16) {
  saved = json.encode(four_portraits())
  stump = saved[..Int(length) % saved.size]
  album = Album.recover(stump)
  expect album.portrait_count() == stump.split_text(`"ginger"}`).size - 1
  expect album.damage is not none
}

test "a newer page's container is kept through a save" {
  var album = Album.recover(json.encode(four_portraits()).replace(`"bowl"`, `"teapot"`))
  _ = album.offer(:jar, portrait_of(5))
  expect album.damage is none and json.encode(album).contains(`"teapot":{"fit":77`)
}

test "a stray quote in the fishbowl's name doesn't hang its cat in the bowl's frame" {
  saved = json.encode(four_portraits()).replace("fishbowl", `fis"bowl`)
  expect bests(Album.recover(saved)) == [75, 0, 77, 78]
}

fn sunk_portrait(level: Level, depth: F64) -> Portrait { sunk_in(level.room(), depth) }

fn read_back(level: Level, portrait: Portrait) -> Album {
  var album = Album()
  _ = album.offer(level, portrait)
  Album.recover(json.encode(album))
}

test "a cat is read back with its true label, whatever label was saved" (
  level: Level,
  depth: Percent,
  label: Success,
) {
  taken = sunk_portrait(level, 10.0 + F64(depth))
  album = read_back(level, Portrait { ..taken, fit: label })
  expect album.best(level) == taken.fit and album.portrait(level) == taken
  expect (album.damage is none) == (label == taken.fit)
}

test "a best is kept if it's the picture that was damaged" (level: Level, point: squeeze.Index) {
  var torn = sunk_portrait(level, 60.0)
  torn.ring[point].y += 300_000
  expect read_back(level, torn).best(level) == torn.fit
}

test "a cat that's nowhere near its container has no portrait, and the player is told" {
  album = read_back(:vase, sunk_portrait(:parcel, 60.0))
  expect album.portrait(:vase) is none and album.damage == Damage { lost: [:vase] }
}

// An earlier version saved this, from real leaps. Players have albums like it, so don't renew it.
const real_album: [u8] = embed "real_album.json"

test "a real album that was saved earlier keeps all twelve bests" {
  album = Album.recover(real_album.utf8_lossy())
  expect album.damage is none
  expect Level.all.map(level => Int(album.best(level)))
    == [81, 77, 25, 60, 84, 84, 76, 94, 66, 93, 1, 100]
}
