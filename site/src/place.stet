// A container that can be played, which is one of the house's or one of the player's own.
import ./container { Percent }
import ./level { Level }
import ./pot { Pot }
import ./room { Room }
import ./shape

pub type Place = house(Level) | own(Pot)

pub fn Place.room(self) -> Room {
  match self {
    :house(level) => level.room()
    :own(pot) => pot.design.shape.room()
  }
}

// The level whose room this stands in.
pub fn Place.setting(self) -> Level {
  match self {
    :house(level) => level
    :own(_) => shape.host
  }
}

pub fn Place.title(self) -> Text {
  match self {
    :house(level) => level.title
    :own(pot) => pot.design.name
  }
}

// Only the house's containers have gold frames.
pub fn Place.is_gold(self, fit: Percent) -> Bool { self is :house(level) and fit >= level.goal }

const punctuation = ascii_set_where(byte => not (byte is 'a'..='z' | 'A'..='Z' | '0'..='9'))

// The container's name in a file's, where ASCII's punctuation isn't safe on every system.
pub fn Place.slug(self) -> Text {
  match self {
    :house(level) => level.name
    :own(pot) => {
      words = pot.design.name.split_in(punctuation).list().filter(word => not word.is_empty())
      slug = words.join("-").lower_ascii()
      if slug.is_empty() { "container" } else { slug }
    }
  }
}
