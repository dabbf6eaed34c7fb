import ./samples { cup }

expect Draft.of(cup.design).finished() == cup.design
expect Draft().finished() fails :name

test "a number that isn't allowed leaves the picture alone, and can't be saved until it's put right" {
  var draft = Draft.of(cup.design)
  draft.set_field(:rim, each("", "69", "221", "70.5", "7e1", "wide"))
  draft.set_field(:base, "50")
  expect draft.shape.code() == "80-100-100-100-100-50" and draft.finished() fails :number(:rim)
  draft.set_field(:rim, "70")
  expect draft.finished().shape.code() == "80-70-100-100-100-50"
}
