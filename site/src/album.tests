import ./aim { Aim }
import ./body { Body }
import ./portrait { Success }
import ./vector { Vector }

fn portrait_of(fit: Success, angle: aim.Angle = 45) -> Portrait {
  Portrait { fit, aim: Aim { angle }, ring: Body.sitting(Vector {}).ring }
}

test "only a better leap replaces a portrait" {
  var album = Album()
  expect album.offer(:jar, portrait_of(40)) == :first
  expect album.offer(:jar, portrait_of(55, angle: 70)) == :beats(40)
  expect album.offer(:jar, portrait_of(54)) == :short_of(55)
  expect album.offer(:jar, portrait_of(55)) == :ties
  expect album.portrait(:jar) == portrait_of(55, angle: 70)
  expect album.best(:vase) == 0
}

test "gold takes the container's own goal" {
  var album = Album()
  _ = album.offer(:parcel, portrait_of(99))
  _ = album.offer(:bowl, portrait_of(77))
  _ = album.offer(:mug, portrait_of(60))
  expect (album.portrait_count(), album.gold_count()) == (3, 2)
  expect album.suggestion() == :fishbowl
}

test "once every container has a portrait, the first without gold is suggested" {
  var album = Album()
  for level in Level.all {
    _ = album.offer(level, portrait_of(if level == :boot { 5 } else { 100 }))
  }

  expect album.suggestion() == :boot
  expect json.decode<Album>(json.encode(album)) == album
}
