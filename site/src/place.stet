// A container that can be played, which is one of the house's or one of the player's own.
import unicode
import ./container { Percent }
import ./level { Level }
import ./pot { Pot }
import ./room { Room }

pub type Place = house(Level) | own(Pot)

pub fn Place.room(self) -> Room {
  match self {
    :house(stock) => stock.room()
    :own(made) => made.design.shape.room()
  }
}

pub fn Place.title(self) -> Text {
  match self {
    :house(stock) => stock.title
    :own(made) => made.design.name
  }
}

// Only the house's containers have gold frames.
pub fn Place.is_gold(self, fit: Percent) -> Bool { self is :house(stock) and fit >= stock.goal }

// The container's name in a file's, where only letters and digits are safe on every system.
pub fn Place.slug(self) -> Text {
  match self {
    :house(stock) => stock.name
    :own(made) => {
      words = unicode.split_where(made.design.name, letter => not unicode.is_word_char(letter))
      slug = unicode.lower(words.filter(word => not word.is_empty()).join("-"))
      if slug.is_empty() { "container" } else { slug }
    }
  }
}
