// Opening links, and copying them.
import json
import test_tabs { css }
import ./helpers {
  MenuWords, copy_link, follow_hint, gauge, has_dialog, is_plated, open_in_play, open_kitchen,
  order, read_hint, read_menu, reload, stars_won, stir, sunflower, visit, wind,
}
import ./play/progress { Progress }

with test_tabs

test "a link that isn't a dish says so and changes nothing, and other parameters are ignored" {
  set_time_limit(12m)
  tab = open_in_play()
  wind(tab, "yellow", -7)
  for query in [
    "dish=0&seed=1", "dish=10000&seed=1", "dish=x&seed=1", "dish=3", "dish=3&seed=-1",
    "dish=3&seed=1000000000", "seed=0", "dish&seed",
  ] {
    visit(tab, "/?{query}")
    expect tab.texts(css(".notice")) == ["That link isn't a dish."] and tab.address() == "/"
    expect gauge(tab, "found") == "1 of 3"
  }

  visit(tab, "/?from=chat")
  expect tab.count(css(".notice")) == 0 and gauge(tab, "found") == "1 of 3"
  visit(tab, "/?dish=3&seed=999999999&from=chat")
  tab.click("Throw it out")
  stir(tab)
  wind(tab, "pink", 7)
  expect gauge(tab, "found") == "1 of 3" and tab.address() == "/?from=chat"
}

test "a link may have leading zeros, in any order, and the rest of the address is left alone" {
  set_time_limit(12m)
  tab = open_kitchen(address: "/?seed=000&dish=03&from=chat#top")
  expect is_plated(tab, "Sunflower Hotpot") and tab.count(css(".notice")) == 0
  stir(tab)
  wind(tab, "yellow", -7)
  expect gauge(tab, "found") == "1 of 3" and tab.address() == "/?from=chat#top"
}

test "a link's special joins the menu, and serving it adds the next" {
  set_time_limit(12m)
  tab = open_kitchen(address: "/?dish=15&seed=5")
  expect is_plated(tab, "Chef's Special No. 3") and tab.is_visible("Dish 15 · 11 hidden turns")
  expect read_menu(tab) == MenuWords { specials: ["No. 1"], attempts: [], eyes: [] }
  stir(tab)
  wind(tab, "yellow", 5)
  expect read_menu(tab) == MenuWords {
    specials: ["No. 1", "No. 3"],
    attempts: ["Chef's Special No. 3: 1 of 11 found"],
    eyes: [],
  }

  for _ in 0..10 {
    tab.press("h")
    (knob, notches) = read_hint(tab)
    wind(tab, knob, notches)
  }

  expect stars_won(tab) == 1
    and read_menu(tab)
      == MenuWords { specials: ["No. 1", "No. 3", "No. 4"], attempts: [], eyes: [] }
}

test "a link gives another browser the same scramble, with no moves and no paid stars" {
  set_time_limit(12m)
  tab = open_kitchen(address: "/?from=chat#top")
  order(tab, "Dinner With a Grin")
  link = copy_link(tab)
  stir(tab)
  tab.click("Hint")
  (fresh, hint) = (gauge(tab, "streaks"), read_hint(tab))
  follow_hint(tab)
  expect link.starts_with("/?dish=2&seed=") and copy_link(tab) == link

  friend = open_kitchen(address: link, browser: "friend")
  stir(friend)
  expect gauge(friend, "streaks") == fresh and friend.is_disabled("Undo")
  friend.click("Hint")
  expect read_hint(friend) == hint
}

test "the last dish with a link is 9999" {
  set_time_limit(12m)
  tab = open_kitchen(address: "/?dish=9999&seed=999999999")
  expect copy_link(tab) == "/?dish=9999&seed=999999999"
  var served = Progress {}
  served.record(9998, 3)
  tab.store(:local, "progress", json.encode(served))
  order(tab, "Chef's Special No. 9988")
  expect not tab.is_visible("Copy link")
  tab.click("Stir it up")
  reload(tab)
  expect tab.is_visible("Dish 10000 · 14 hidden turns") and tab.is_visible("Start over")
}

type Refuser {}

Refuser is Copier {
  fn put(self, _text: Str) -> Copier.put { :refused }
}

test "a link that the browser won't copy is shown" with Copier = Refuser {} {
  set_time_limit(12m)
  tab = open_kitchen(address: sunflower)
  tab.resize(320, 320)
  tab.click("Copy link")
  expect tab.value("Link") == "https://page.test{sunflower}" and tab.count(css(".notice")) == 0
  expect not tab.overflows_horizontally(css("dialog, textarea"))
  tab.click("Close")
  expect not has_dialog(tab)
}
