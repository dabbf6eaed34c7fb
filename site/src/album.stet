// The best portrait in each of the house's containers. The shelf has those of the player's own.
import json { Json }
import ./container { Percent }
import ./level { Level }
import ./portrait { Portrait, Standing }

part album_recovery

// The keys are the levels' names.
pub type Album { portraits: Map<Text, Portrait> = Map(), pub readonly damage: Damage? = none }
  claim every method { @keeps_the_bests_of(old self) }

pub Album is Json { skip damage }

pub fn Album.new() -> Album { Album {} }

// Nobody ever loses a portrait, except to a better one.
pub spec fn Album.keeps_the_bests_of(self, earlier: Album) -> Bool {
  every name, was in earlier.portraits {
    @portraits.get(name) is some(now) and (now == was or now.fit > was.fit)
  }
}

// Keeps the portrait if it's the best so far. On a tie, the earlier one stays.
pub fn Album.offer(edit self, level: Level, take portrait: Portrait) -> Standing {
  claim @best(level) == max(old @best(level), old portrait.fit)
  claim if old portrait.fit > old @best(level) {
    @portrait(level) == old portrait
  } else {
    identical(self, old self)
  }

  claim every other: Level {
    other == level or @portrait(other) == (old self).portrait(other)
  }

  // The player is told truly how the leap compares.
  claim match result {
    :first => old @best(level) == 0
    :beats(was) => was == old @best(level) and 0 < was < old portrait.fit
    :ties => old @best(level) == old portrait.fit
    :short_of(was) => was == old @best(level) and was > old portrait.fit
  }

  standing = Standing.of(portrait.fit, @best(level))
  if standing is :short_of(_) | :ties { return standing }
  @portraits[level.name] = portrait
  @damage = @damage?.after_replacing(level)
  standing
}

pub fn Album.portrait(self, level: Level) -> read Portrait? { @portraits.get(level.name) }

// This is 0 until there has been a success.
pub fn Album.best(self, level: Level) -> Percent {
  claim result == (@portraits.get(level.name)?.fit else 0)

  @portrait(level)?.fit else 0
}

pub fn Album.has_gold(self, level: Level) -> Bool { @best(level) >= level.goal }

pub fn Album.portrait_count(self) -> Int { Level.all.count(level => @best(level) > 0) }
pub fn Album.gold_count(self) -> Int { Level.all.count(level => @has_gold(level)) }

// Where to carry on from: the first container with no portrait, or else the first without gold.
pub fn Album.suggestion(self) -> Level {
  Level.all.first_where(level => @best(level) == 0)
    else Level.all.first_where(level => not @has_gold(level))
    else Level.parcel
}
