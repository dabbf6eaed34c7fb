import json { Json }

pub table Coat | title: Str | fur: Literal | stripe: Str | bib: Str  | iris: Str {
  ginger       | "Ginger"   | "#f5a04a"    | "#dd7c2b"   | "#fff3e0" | "#b5d66b"
  silver       | "Silver"   | "#b4b9c4"    | "#858b9b"   | "#f6f6f8" | "#f2cf5b"
  soot         | "Soot"     | "#7a7586"    | "#625d6e"   | "#f6f3ee" | "#f7dc5c"
  cream        | "Cream"    | "#f8e6c8"    | "#e0bd92"   | "#fffdf7" | "#8cc8ee"
}

pub Coat is Json
