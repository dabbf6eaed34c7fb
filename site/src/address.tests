import test_tabs { BrowserTab, css, open_tab, role }
import ./player {
  fill_in, label, make_from, numbers_in, open_game, pick, play, playing, restyle, scores, shelf_of,
  shown_aim,
}
import ./samples { crate, cup, numbers_of }

with test_tabs

const hourglass_link = "/?name=Hourglass&shape=200-160-60-60-160-200&glaze=plum"

// What was copied, without the site's name.
fn copy_link(tab: BrowserTab) -> Text {
  tab.click("Copy link")
  expect tab.is_visible("Link copied.")
  copied = tab.copied() else panic("a link was just copied")
  expect copied.starts_with("http")
  "/" + (copied.split_n('/', 4).last() else "")
}

test "a link fills in the workshop with no score, and saves nothing until the player does" {
  set_time_limit(3m)
  maker = open_game()
  maker.visit(hourglass_link)
  maker.click("Save and play")
  play(maker, 10, 35)
  expect copy_link(maker) == hourglass_link

  friend = open_tab(hourglass_link, browser: "friend")
  friend.set_frame_rate(5)
  expect numbers_in(friend) == "200 160 60 60 160 200"
  expect friend.value("Name") == "Hourglass" and friend.is_checked("Plum")
  friend.click("Cancel")
  expect shelf_of(friend) == [] and friend.stored_keys(:local) == [] and friend.address() == "/"
  friend.visit(hourglass_link)
  friend.click("Save and play")
  expect shelf_of(friend) == ["Hourglass No cat yet"] and friend.address() == "/"
  expect friend.is_focused(css("#room"))
  play(friend, 10, 35)
  expect shelf_of(friend) == ["Hourglass 63% cat inside"] and shelf_of(maker) == shelf_of(friend)
}

test "an awkward name is kept exactly, after a reload and through its link" {
  set_time_limit(3m)
  name = `Zoë's "pot" {1} & #2`
  maker = open_game()
  make_from(maker, name, numbers_of(crate))
  maker.reload()
  pick(maker, name)
  expect playing(maker) == name
  expect open_tab(copy_link(maker), browser: "friend").value("Name") == name
}

test "a new glaze goes in the next link, and a link to the same shape changes nothing" {
  set_time_limit(3m)
  tab = open_game()
  tab.click("Make a container")
  fill_in(tab, "Cup", numbers_of(cup))
  tab.click("Plum")
  tab.click("Save and play")
  play(tab, 20, 20)
  expect copy_link(tab).ends_with("glaze=plum")
  restyle(tab, "Cup", :honey)
  expect not tab.is_visible("Link copied.") and label(tab)[0] == "53% cat inside"
  in_honey = copy_link(tab)
  expect in_honey.ends_with("glaze=honey")

  tab.visit("/?name=Mug&shape=80-100-100-100-100-100&glaze=cherry")
  tab.click("Save and play")
  expect tab.texts(role(:alert)) == ["That shape is already on your shelf, as Cup."]
  expect playing(tab) == "Cup" and shelf_of(tab) == ["Cup 53% cat inside"]
  expect copy_link(tab) == in_honey and scores(tab) == ["53%"] and shown_aim(tab) == ["20°", "20"]
}

test "a bad link gets a message and the ordinary game" {
  tab = open_game()
  for (sound, wrong) in [
    ("=200", "=241"), ("200-160", "200-69"), ("-60-60", "-60.5-60"), ("-60-60", "-60"),
    ("glass", "%FF%"),
  ] {
    tab.visit(hourglass_link.replace(sound, wrong))
    expect tab.texts(role(:alert))
      == ["That link doesn't describe a container that can be made, so nothing was saved."]
    expect tab.count(css(".workshop")) == 0 and playing(tab) == "Delivery box"
    expect tab.stored_keys(:local) == [] and tab.address() == "/"
  }

  tab.visit("/?utm_source=chat#gallery")
  expect tab.texts(role(:alert)) == [] and tab.address() == "/?utm_source=chat#gallery"
}
