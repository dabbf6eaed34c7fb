// All that a player chooses about a container of their own.
import json { Json }
import unicode
import ./shape { Shape }

// Saved containers and links use these cases' names.
pub table Glaze | title: Str | color: Literal | edge: Str {
  celadon       | "Celadon"  | "#a8d5ba"      | "#d3eedd"
  honey         | "Honey"    | "#e9c46a"      | "#f8e3a8"
  cherry        | "Cherry"   | "#cf5361"      | "#f0939c"
  cobalt        | "Cobalt"   | "#4f74c8"      | "#9db6ee"
  plum          | "Plum"     | "#9566a8"      | "#cba8d9"
}

pub Glaze is Json

pub const longest_name = 24

// A name is typed in a field of one line, which would drop a line break without a word.
pub type Name = Text where is_name(it)

fn is_name(text: Str) -> Bool {
  1 <= text.char_count() <= longest_name
    and unicode.trim(text) == text
    and not text.has('\n')
    and not text.has('\r')
}

pub fn name_from(typed: Str) -> Name? { Name.of(unicode.trim(typed)) }

pub data Design { shape: Shape, name: Name, glaze: Glaze }
pub Design is Json
