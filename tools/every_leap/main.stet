// Referees every leap that a player can set. slow/every-leap.sh builds and runs it.
import parallel
import /site/src/aim { Aim }
import /site/src/level { Level }
import ./referee { Foul, Outcome }

type Ruling = fair(Outcome) | foul(Foul)

// With a stride of 1, this is every aim.
fn aims(stride: Int) -> List<Aim> {
  require stride > 0

  var all = List<Aim>()
  for angle in 0..=90 by stride {
    for power in 0..=100 by stride { all.push(Aim { angle, power }) }
  }

  all
}

expect aims(1).size * Level.all.size == 110_292

fn rule_on(place: Level, chosen: Aim) -> Ruling {
  :fair(referee.play(place.room(), chosen) catch foul { return :foul(foul) })
}

// Prints each foul and then a line for the container, and returns the number of fouls.
fn survey(place: Level, tried: [Aim]) -> Int {
  var fouls = 0, best = 0, longest = 0.0
  for i, ruling in parallel.map(tried, chosen => rule_on(place, chosen)) {
    match ruling {
      :fair(outcome) => {
        best = max(best, outcome.fit)
        longest = max(longest, outcome.seconds)
      }
      :foul(foul) => {
        fouls += 1
        Console.print("{place.title} at {tried[i].angle}°, power {tried[i].power}: {foul.name}")
      }
    }
  }

  Console.print(
    "{place.title}: {tried.size} leaps, {fouls} fouls, best {best}%, longest {longest.to_fixed(1)} s"
  )
  _ = Stdout.flush()
  fouls
}

fn main() -> u8 {
  stride = match Env.args() {
    [] => 1
    [word] => word.to_int() else 0
    else => 0
  }

  if stride <= 0 {
    Log.line("Usage: every-leap [STRIDE], where a stride of 10 tries every tenth angle and power.")
    return 2
  }

  var fouls = 0
  for place in Level.all { fouls += survey(place, aims(stride)) }
  if fouls == 0 { 0 } else { 1 }
}
