import ./aim { Aim }
import ./coat { Coat }
import ./playback { Playback }
import ./samples { cup, numbers_of, pot_of }

test "a pot is played under its own name, and never wins gold" {
  mine = Place.own(cup)
  var playback = Playback(mine)
  aim = Aim { angle: 20, power: 20 }
  playback.launch(aim)
  while playback.is_moving() { playback.advance(0.1) }
  expect playback.portrait(aim, Coat.ginger)?.fit == 53
  expect mine.title() == "Cup" and not mine.is_gold(100)
}

expect Place.own(cup).setting() == :decanter and Place.house(:bowl).setting() == :bowl
expect Place.house(:bowl).is_gold(77) and not Place.house(:bowl).is_gold(76)

fn slug_of(name: Str) -> Text { Place.own(pot_of(name, numbers_of(cup))).slug() }

expect slug_of(`Zoë's "pot" {1} & #2`) == "zoë-s-pot-1-2"
expect slug_of("../..") == "container"
