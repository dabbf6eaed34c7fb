import ./design { name_from }

const hourglass = "name=Hourglass&shape=200-160-60-60-160-200&glaze=plum"

const hourglass_design = Design {
  shape: Shape { height: 200, widths: [160, 60, 60, 160, 200] },
  name: "Hourglass",
  glaze: :plum,
}

// Links like this one have been sent, so it has to go on working.
expect query_for(hourglass_design) == hourglass
expect read_query("utm_source=chat&{hourglass}&fbclid=1") == :design(hourglass_design)
expect read_query(each("", "utm_source=chat", "names=1")) == :no_link

test "any design comes through its link unchanged" (shape: Shape, typed: Text, glaze: Glaze) {
  marks = each("", `Zoë's "pot" {1} & #2`, "+%41=?&glaze=")
  name = name_from((marks + typed).first_chars(24)) else return
  sent = Design { shape, name, glaze }
  expect read_query(query_for(sent)) == :design(sent)
}

test "a link that's wrong in any way is refused, and not adjusted" {
  (sound, wrong) = each(
    ("=200", "=241"),
    ("=200", "=79"),
    ("=200", "=0200"),
    ("=200", "=2e2"),
    ("=200", "=%2B200"),
    ("=200", "=-200"),
    ("=200", "=99999999999999999999"),
    ("200-160", "200-69"),
    ("-60-60", "-60.5-60"),
    ("-60-60", "-49-60"),
    ("-60-60", "-221-60"),
    ("-60-60", "--60"),
    ("-60-60", "-60"),
    ("-60-60", "-60-60-60"),
    ("-60-60", "-60-x-60"),
    ("Hourglass", ""),
    ("Hourglass", "%20Hourglass"),
    ("Hourglass", "abcdefghijklmnopqrstuvwxy"),
    ("Hourglass", "Hour%0Aglass"),
    ("Hourglass", "Hour%FF"),
    ("Hourglass", "Hour%2"),
    ("plum", "Plum"),
    ("plum", "plum&glaze=honey"),
    ("name=Hourglass&", ""),
    ("&shape=", "&shap="),
    ("&glaze=plum", ""),
  )

  expect read_query(hourglass.replace(sound, wrong)) == :broken
}

test "a link that's cut short anywhere is refused" {
  query = query_for(Design { ..hourglass_design, glaze: each(Glaze.all) })
  for length in "name".size..query.size { expect read_query(query[..length]) == :broken }
}
