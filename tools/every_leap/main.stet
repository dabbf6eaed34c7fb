// Referees every leap that a player can set in the house, or a sample of leaps at a sample of the
// shapes that a player can make. The scripts in slow/ build and run it.
import parallel
import /site/src/aim { Aim }
import /site/src/level { Level }
import /site/src/room { Room }
import ./referee { Foul, Outcome }
import ./shapes

type Ruling = fair(Outcome) | foul(Foul)

// With a stride of 1, this is every aim.
fn aims(stride: Int) -> List<Aim> {
  require stride > 0

  var all = List<Aim>()
  for angle in 0..=90 by stride {
    for power in 0..=100 by stride { all.push(Aim { angle, power }) }
  }

  all
}

expect aims(1).size * Level.all.size == 110_292

fn rule_on(room: Room, aim: Aim) -> Ruling {
  :fair(referee.play(room, aim) catch foul { return :foul(foul) })
}

// Prints each foul and then a line for the container, and returns the number of fouls.
fn survey(title: Str, room: Room, tried: [Aim]) -> Int {
  var fouls = 0, best = 0, longest = 0.0
  for i, ruling in parallel.map(tried, aim => rule_on(room, aim)) {
    match ruling {
      :fair(outcome) => {
        best = max(best, outcome.fit)
        longest = max(longest, outcome.seconds)
      }
      :foul(foul) => {
        fouls += 1
        Console.print("{title} at {tried[i].angle}°, power {tried[i].power}: {foul.name}")
      }
    }
  }

  Console.print(
    "{title}: {tried.size} leaps, {fouls} fouls, best {best}%, longest {longest.to_fixed(1)} s"
  )
  _ = Stdout.flush()
  fouls
}

fn main() -> u8 {
  (is_house, stride) = match Env.args() {
    [] => (true, 1)
    ["shapes"] => (false, 3)
    [word] => (true, word.to_int() else 0)
    ["shapes", word] => (false, word.to_int() else 0)
    else => (true, 0)
  }

  if stride <= 0 {
    Log.line(
      "Usage: every-leap [shapes] [STRIDE], where a stride of 10 tries every tenth angle and power."
    )
    return 2
  }

  var fouls = 0
  if is_house {
    for level in Level.all { fouls += survey(level.title, level.room(), aims(stride)) }
  } else {
    for shape in shapes.extremes() + shapes.drawn(64) {
      fouls += survey(shape.code(), shape.room(), aims(stride))
    }
  }

  if fouls == 0 { 0 } else { 1 }
}
