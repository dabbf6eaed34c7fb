test "a name has 1 to 24 characters once it's trimmed, however many bytes they take" {
  letter = each("a", "ë", "🐈")
  expect name_from(" \u{a0}{letter}\t") == letter
  expect name_from("  {letter.repeat(24)}  ") == letter.repeat(24)
  expect name_from(letter.repeat(25)) is none
}

expect name_from(each("", "   ", "\u{3000}", "two\nlines")) is none
