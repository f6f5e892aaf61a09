// What the page keeps from one visit to the next.
import json
import test_tabs { BrowserTab, css, open_blank_tab, wait }
import ./address { Copier }
import ./helpers {
  MenuWords, advice, all_saved, follow_hint, gauge, go_back, go_forward, hold_and_wind, hue_at,
  look, open_in_play, open_kitchen, order, panel_words, press_keys, press_undo, read_hint,
  read_menu, reload, serve_another_sunflower, serve_sunflower, stars_won, stir, sunflower, visit,
  wind,
}
import ./play/menu
import ./play/progress { Progress }
import ./rules/rings { Rings }

with test_tabs

test "a dish that's closed under the lid, or with a paddle held, comes back as it was when still" {
  set_time_limit(12m)
  tab = open_kitchen()
  tab.click("Stir it up")
  reload(tab)
  (knob, notches) = read_hint(tab)
  press_keys(tab, [if notches > 0 { "right" } else { "left" }])
  still = panel_words(tab)
  hold_and_wind(tab, knob, 0, notches.sign())
  wait(1s)
  expect read_hint(tab) == (knob, notches - 2 * notches.sign())

  reload(tab)
  expect panel_words(tab) == still and read_hint(tab) == (knob, notches - notches.sign())

  // There's no lid, and the other paddle's knob still points up.
  look(tab)
  expect hue_at(tab, 0, 600) != :teal
  expect (hue_at(tab, -330, -170) == :blue, hue_at(tab, 346, -170) == :pink)
    == (knob != "blue", knob != "pink")
}

test "Next dish resumes that dish's attempt, and the page opens on the dish last played" {
  set_time_limit(12m)
  tab = open_kitchen()
  order(tab, "Dinner With a Grin")
  stir(tab)
  press_keys(tab, ["down", "right"])
  left = panel_words(tab)

  // Only looking at a dish isn't playing it.
  order(tab, "Gravy Boat")
  reload(tab)
  expect panel_words(tab) == left

  order(tab, "Nothing Touching")
  stir(tab)
  follow_hint(tab)
  tab.click("Next dish")
  expect panel_words(tab) == left
  order(tab, "Nothing Touching")
  expect tab.is_visible("Stir it up")
}

test "stars and sound that were saved before there were attempts carry over" {
  tab = open_blank_tab()
  tab.store(:local, "progress", `{"best":[3,null,2]}`)
  tab.store(:local, "sound", "false")
  tab.visit("/")
  expect tab.texts(css("h2")) == ["Dinner With a Grin"]
  expect tab.attribute("Sound", "aria-pressed") == "false"
  tab.click("Menu")
  expect List.filled_by(3, k => tab.count(css(".dishes button:nth-child({k + 1}) .won")))
    == [3, 0, 2]
}

fn is_plated(tab: BrowserTab, title: Str) -> Bool {
  tab.texts(css("h2")) == [title] and tab.is_enabled("Stir it up")
}

// What's copied, after the site's name.
fn copy_link(tab: BrowserTab) -> Text {
  tab.click("Copy link")
  expect tab.texts(css(".notice")) == ["Link copied."]
  tab.copied()?.strip_prefix("https://page.test") else panic("no link to this site was copied")
}

fn has_dialog(tab: BrowserTab) -> Bool { tab.count(css("dialog")) > 0 }

test "a reload keeps the moves, and the find that divides them" {
  set_time_limit(12m)
  tab = open_kitchen(address: sunflower)
  expect is_plated(tab, "Sunflower Hotpot") and tab.address() == sunflower
  tab.click("Stir it up")
  expect tab.address() == "/"
  wait(5s)
  wind(tab, "yellow", -7)
  wind(tab, "yellow", -2)
  reload(tab)
  expect (gauge(tab, "found"), gauge(tab, "crease")) == ("0 of 3", "yellow 66")
  press_undo(tab)
  expect gauge(tab, "found") == "1 of 3"
  reload(tab)
  expect gauge(tab, "found") == "1 of 3"
  press_undo(tab)
  expect gauge(tab, "found") == "0 of 3" and tab.is_disabled("Undo")
}

test "a link resumes its own scramble, and asks before it replaces another's moves" {
  set_time_limit(12m)
  tab = open_in_play()
  wind(tab, "yellow", -7)
  visit(tab, sunflower)
  expect not has_dialog(tab) and gauge(tab, "found") == "1 of 3" and tab.address() == "/"

  visit(tab, "/?dish=3&seed=2")
  tab.click("Keep unstirring")
  expect gauge(tab, "found") == "1 of 3" and tab.address() == "/"
  expect copy_link(tab) == sunflower

  visit(tab, "/?dish=3&seed=2")
  tab.click("Throw it out")
  expect is_plated(tab, "Sunflower Hotpot")
  reload(tab)
  expect not has_dialog(tab) and is_plated(tab, "Sunflower Hotpot")
  stir(tab)
  wind(tab, "yellow", -6)
  expect gauge(tab, "found") == "1 of 3" and copy_link(tab) == "/?dish=3&seed=2"

  // With no moves to lose, nothing asks. Ordering another dish takes the link away.
  press_undo(tab)
  visit(tab, sunflower)
  expect not has_dialog(tab) and is_plated(tab, "Sunflower Hotpot") and tab.address() == sunflower
  order(tab, "Gravy Boat")
  expect tab.address() == "/"
}

test "a link that isn't a dish says so and changes nothing, and other parameters are ignored" {
  set_time_limit(12m)
  tab = open_in_play()
  wind(tab, "yellow", -7)
  for query in [
    "dish=0&seed=1", "dish=10000&seed=1", "dish=x&seed=1", "dish=3", "dish=3&seed=-1",
    "dish=3&seed=1000000000", "seed=0", "dish&seed",
  ] {
    visit(tab, "/?{query}")
    expect tab.texts(css(".notice")) == ["That link isn't a dish."] and tab.address() == "/"
    expect gauge(tab, "found") == "1 of 3"
  }

  visit(tab, "/?from=chat")
  expect tab.count(css(".notice")) == 0 and gauge(tab, "found") == "1 of 3"
  visit(tab, "/?dish=3&seed=999999999&from=chat")
  tab.click("Throw it out")
  stir(tab)
  wind(tab, "pink", 7)
  expect gauge(tab, "found") == "1 of 3" and tab.address() == "/?from=chat"
}

test "a hint outlasts a reload, and its star stays paid after the dish is served" {
  set_time_limit(12m)
  tab = open_in_play()
  wind(tab, "yellow", -7)
  tab.click("Hint")
  wind(tab, "blue", 2)
  reload(tab)
  expect read_hint(tab) == ("blue", 3)
  wind(tab, "blue", 3)
  wind(tab, "pink", 5)
  expect stars_won(tab) == 2 and advice(tab) == "Served! Every speck is home, after 3 moves."
  reload(tab)
  expect is_plated(tab, "Nothing Touching")

  visit(tab, sunflower)
  stir(tab)
  serve_sunflower(tab)
  expect stars_won(tab) == 2
}

test "a hidden turn isn't charged twice, even by way of another seed that hides the same turns" {
  set_time_limit(12m)
  dish = menu.dish(2)
  twin = List
      .filled_by(9000, k => k + 1)
      .first_where(seed => dish.scramble(seed) == dish.scramble(0))
    else panic("no other seed does")
  tab = open_in_play()
  tab.click("Hint")
  visit(tab, "/?dish=3&seed={twin}")
  expect read_hint(tab) == ("yellow", -7)

  // This link throws the attempt out.
  visit(tab, "/?dish=3&seed=2")
  visit(tab, "/?dish=3&seed={twin}")
  stir(tab)
  if each(true, false) { tab.click("Hint") }
  serve_sunflower(tab)
  expect stars_won(tab) == 2
}

test "a link's special joins the menu, and serving it adds the next" {
  set_time_limit(12m)
  tab = open_kitchen(address: "/?dish=15&seed=5")
  expect is_plated(tab, "Chef's Special No. 3") and tab.is_visible("Dish 15 · 11 hidden turns")
  expect read_menu(tab) == MenuWords { specials: ["No. 1"], attempts: [], eyes: [] }
  stir(tab)
  wind(tab, "yellow", 5)
  expect read_menu(tab) == MenuWords {
    specials: ["No. 1", "No. 3"],
    attempts: ["Chef's Special No. 3: 1 of 11 found"],
    eyes: [],
  }

  for _ in 0..10 {
    tab.press("h")
    (knob, notches) = read_hint(tab)
    wind(tab, knob, notches)
  }

  expect stars_won(tab) == 1
    and read_menu(tab)
      == MenuWords { specials: ["No. 1", "No. 3", "No. 4"], attempts: [], eyes: [] }
}

test "an attempt that's impossible or unreadable is dropped alone" {
  set_time_limit(12m)
  tab = open_in_play()
  wind(tab, "yellow", -7)
  order(tab, "Nothing Touching")
  stir(tab)
  follow_hint(tab)
  order(tab, "Allotment Stew")
  stir(tab)
  wind(tab, "blue", 1)
  saved = tab.stored(:local, "attempt/5") else panic("it wasn't saved")
  expect read_menu(tab).attempts
    == ["Sunflower Hotpot: 1 of 3 found", "Allotment Stew: 0 of 4 found"]

  // No link or served dish leads this far.
  var far = Game(20_000, 0, Frozen.of(Rings()))
  far.begin()
  tab.store(:local, "attempt/20001", json.encode(far.attempt))
  for spoiled in [saved.replace(`"moves":[{"paddle":0`, `"moves":[{"paddle":4`), saved[..40]] {
    expect spoiled != saved
    tab.store(:local, "attempt/5", spoiled)
    reload(tab)
    expect is_plated(tab, "Dinner With a Grin")
    expect read_menu(tab)
      == MenuWords { specials: ["No. 1"], attempts: ["Sunflower Hotpot: 1 of 3 found"], eyes: [] }
  }

  tab.click("Menu")
  expect tab.count(css(".dishes button:first-child .won")) == 3
}

test "two tabs keep each other's attempts at different dishes" {
  set_time_limit(12m)
  first = open_in_play()
  wind(first, "yellow", -7)
  second = open_in_play(address: "/?dish=5&seed=0")
  first.click("Menu")
  wind(second, "yellow", -5)
  wind(second, "blue", 5)
  expect first.texts(css(".attempt")) == ["1 of 3 found", "2 of 4 found"]
  first.click("Close")
  first.press("down")
  first.close()
  second.close()

  tab = open_kitchen()
  expect tab.texts(css("h2")) == ["Allotment Stew"] and gauge(tab, "found") == "2 of 4"
  expect read_menu(tab).attempts
    == ["Sunflower Hotpot: 1 of 3 found", "Allotment Stew: 2 of 4 found"]
  order(tab, "Sunflower Hotpot")
  expect not has_dialog(tab) and gauge(tab, "found") == "1 of 3"
  reload(tab)
  expect tab.texts(css("h2")) == ["Sunflower Hotpot"]
}

test "of two tabs on one dish, the one that moved last is kept, and both of their payments" {
  set_time_limit(12m)
  (first, second) = (open_kitchen(address: sunflower), open_kitchen(address: sunflower))
  stir(first)
  wind(first, "yellow", -7)

  // None of these is a move.
  stir(second)
  press_keys(second, ["down", "h"])
  expect read_menu(second).attempts == ["Sunflower Hotpot: 1 of 3 found"]

  wind(second, "pink", 1)
  first.press("down")
  expect read_menu(first).attempts == ["Sunflower Hotpot: 0 of 3 found"]
  first.click("Hint")
  wind(first, "blue", 5)
  expect read_menu(first).attempts == ["Sunflower Hotpot: 2 of 3 found"]
  wind(first, "pink", 5)
  second.press("down")
  expect stars_won(first) == 1 and read_menu(second).attempts == []
}

test "two tabs that serve at the same moment keep each other's stars" {
  set_time_limit(12m)
  tabs = [open_in_play(address: "/?dish=1&seed=0"), open_in_play()]
  wind(tabs[1], "yellow", -7)
  wind(tabs[1], "blue", 5)
  tabs[1].press("h")
  for tab in tabs {
    notches = read_hint(tab).1
    for _ in 0..notches.abs() {
      tab.press(if notches > 0 { "right" } else { "left" })
    }
  }

  wait(2s)
  expect tabs[0].stored(:local, "progress") == `{"best":[3,null,2]}`
}

test "Start over takes back the moves but not the star, and Stir afresh is worth three again" {
  set_time_limit(12m)
  tab = open_in_play()
  tab.click("Hint")
  wind(tab, "yellow", -7)
  for button in ["Start over", "Stir afresh"] {
    tab.click(button)
    tab.click("Keep unstirring")
    expect gauge(tab, "found") == "1 of 3"
  }

  tab.click("Start over")
  tab.click("Take back my moves")
  expect (gauge(tab, "found"), gauge(tab, "crease")) == ("0 of 3", "yellow 87")
  expect tab.is_disabled("Undo")
  tab.click("Hint")
  expect read_hint(tab) == ("yellow", -7)
  if each(true, false) {
    // With no moves, it just ends the hint.
    tab.click("Start over")
    expect not has_dialog(tab) and tab.is_enabled("Hint")
    serve_sunflower(tab)
    expect stars_won(tab) == 2
    return
  }

  tab.click("Stir afresh")
  expect not has_dialog(tab)
    and is_plated(tab, "Sunflower Hotpot")
    and read_menu(tab).attempts == []
  stir(tab)
  serve_another_sunflower(tab)
  expect stars_won(tab) == 3
}

test "a link gives another browser the same scramble, with no moves and no paid stars" {
  set_time_limit(12m)
  tab = open_kitchen(address: "/?from=chat#top")
  order(tab, "Dinner With a Grin")
  link = copy_link(tab)
  stir(tab)
  tab.click("Hint")
  (fresh, hint) = (gauge(tab, "streaks"), read_hint(tab))
  follow_hint(tab)
  expect link.starts_with("/?dish=2&seed=") and copy_link(tab) == link

  friend = open_kitchen(address: link, browser: "friend")
  stir(friend)
  expect gauge(friend, "streaks") == fresh and friend.is_disabled("Undo")
  friend.click("Hint")
  expect read_hint(friend) == hint
}

test "the last dish with a link is 9999" {
  set_time_limit(12m)
  tab = open_kitchen(address: "/?dish=9999&seed=999999999")
  expect copy_link(tab) == "/?dish=9999&seed=999999999"
  var served = Progress {}
  served.record(9998, 3)
  tab.store(:local, "progress", json.encode(served))
  order(tab, "Chef's Special No. 9988")
  expect not tab.is_visible("Copy link")
  tab.click("Stir it up")
  reload(tab)
  expect tab.is_visible("Dish 10000 · 14 hidden turns") and tab.is_visible("Start over")
}

type Refuser {}

Refuser is Copier {
  fn put(self, _text: Str) -> Copier.put { :refused }
}

test "a link that the browser won't copy is shown" with Copier = Refuser {} {
  set_time_limit(12m)
  tab = open_kitchen(address: sunflower)
  tab.resize(320, 320)
  tab.click("Copy link")
  expect tab.value("Link") == "https://page.test{sunflower}" and tab.count(css(".notice")) == 0
  expect not tab.overflows_horizontally(css("dialog, textarea"))
  tab.click("Close")
  expect not has_dialog(tab)
}

const wont_save_words = "This browser won't save your game, but you can play on."

test "a browser that won't save is played on, and gets everything once it will" {
  set_time_limit(12m)
  tab = open_kitchen(address: sunflower)
  tab.set_storage_full(true)
  stir(tab)
  expect tab.texts(css(".notice")) == [wont_save_words]
  tab.click("Sound")
  tab.click("Hint")
  wind(tab, "yellow", -7)
  order(tab, "Nothing Touching")
  stir(tab)
  follow_hint(tab)
  expect stars_won(tab) == 3 and read_menu(tab).attempts == ["Sunflower Hotpot: 1 of 3 found"]
  order(tab, "Sunflower Hotpot")
  expect gauge(tab, "found") == "1 of 3" and tab.stored_keys(:local).is_empty()

  // Another tab finds room for its stars meanwhile.
  tab.set_storage_full(false)
  tab.store(:local, "progress", `{"best":[null,2]}`, is_heard: false)
  wind(tab, "blue", 5)
  expect tab.count(css(".notice")) == 0
  reload(tab)
  wind(tab, "pink", 5)
  expect tab.stored(:local, "progress") == `{"best":[3,2,2]}`
    and tab.stored(:local, "sound") == "false"
}

test "a save that was refused doesn't later replace what another tab has moved since" {
  set_time_limit(12m)
  tab = open_in_play()
  wind(tab, "yellow", -7)
  other_tabs = tab.stored(:local, "attempt/3")
  press_undo(tab)
  tab.set_storage_full(true)
  wind(tab, "pink", 1)
  expect tab.texts(css(".notice")) == [wont_save_words]
  tab.set_storage_full(false)
  tab.store(:local, "attempt/3", other_tabs)
  order(tab, "Nothing Touching")
  tab.click("Stir it up")
  expect tab.stored(:local, "attempt/3") == other_tabs and tab.count(css(".notice")) == 0
}

test "stars that another tab has overwritten are put back beside its own" {
  set_time_limit(12m)
  tab = open_in_play(address: "/?dish=1&seed=0")
  follow_hint(tab)
  tab.store(:local, "progress", `{"best":[null,2]}`)
  wait(1s)
  expect tab.stored(:local, "progress") == `{"best":[3,2]}`
}

test "Back shows the newer attempt, and the next move adds to it" {
  set_time_limit(12m)
  tab = open_in_play()
  visit(tab, sunflower)
  wind(tab, "yellow", -7)
  wind(tab, "blue", 5)
  go_back(tab)
  expect gauge(tab, "found") == "2 of 3"
  wind(tab, "blue", 1)
  reload(tab)
  expect gauge(tab, "found") == "1 of 3"
  press_undo(tab)
  expect gauge(tab, "found") == "2 of 3"
  wind(tab, "pink", 5)
  expect advice(tab) == "Served! Every speck is home, after 3 moves."
}

test "Back resumes the dish last played, and Forward doesn't bring it back once it's served" {
  set_time_limit(12m)
  tab = open_in_play(address: "/?dish=5&seed=0")
  visit(tab, sunflower)
  order(tab, "Allotment Stew")
  for (knob, notches) in [("yellow", -5), ("blue", 5), ("pink", 3)] { wind(tab, knob, notches) }
  go_back(tab)
  expect tab.texts(css("h2")) == ["Allotment Stew"] and gauge(tab, "found") == "3 of 4"
  wind(tab, "yellow", -4)
  expect advice(tab) == "Served! Every speck is home, after 4 moves."
  go_forward(tab)
  expect is_plated(tab, "Nothing Touching") and read_menu(tab).attempts == []
  tab.click("Menu")
  expect tab.count(css(".dishes button:nth-child(5) .won")) == 3
}

test "however a page was left, Back shows and saves just what loading it afresh would" {
  set_time_limit(20m)
  tab = open_kitchen(address: sunflower)
  tab.click("Show Crease")
  left = each("plated", "under the lid", "turning", "asking", "served", "by a fragment")
  if left == "under the lid" { tab.click("Stir it up") }
  if left is "turning" | "asking" | "served" { stir(tab) }
  if left == "turning" { tab.press("right") }
  if left == "served" { serve_sunflower(tab) }
  if left == "asking" {
    wind(tab, "blue", 1)
    visit(tab, "/?dish=3&seed=2")
    expect has_dialog(tab)
  }

  // The next page moves on at this dish, and ends at another with the switch on.
  address = tab.address()
  visit(tab, if left == "by a fragment" { "{sunflower}#top" } else { "{sunflower}&from=chat" })
  if tab.is_visible("Stir it up") { stir(tab) }
  wind(tab, "pink", 1)
  order(tab, "Dinner With a Grin")
  tab.click("Show Crease")
  tab.click("Stir it up")

  saved = all_saved(tab)
  go_back(tab)

  // Another browser has saved the same things, and loads the address afresh.
  twin = open_kitchen(address: address, browser: "twin", saved: saved)
  wait(2s)
  expect tab.screen() == twin.screen()
  expect all_saved(tab) == all_saved(twin)
}

test "a dish that's left for another while a paddle is turning is kept with that turn finished" {
  set_time_limit(12m)
  tab = open_in_play()
  wind(tab, "yellow", 0)
  for _ in 0..7 { tab.press("left") }
  expect gauge(tab, "found") == "0 of 3"
  order(tab, "Gravy Boat")
  expect read_menu(tab).attempts == ["Sunflower Hotpot: 1 of 3 found"]
  order(tab, "Sunflower Hotpot")
  expect (gauge(tab, "found"), gauge(tab, "crease")) == ("1 of 3", "yellow 9")
}

test "a link may have leading zeros, in any order, and the rest of the address is left alone" {
  set_time_limit(12m)
  tab = open_kitchen(address: "/?seed=000&dish=03&from=chat#top")
  expect is_plated(tab, "Sunflower Hotpot") and tab.count(css(".notice")) == 0
  stir(tab)
  wind(tab, "yellow", -7)
  expect gauge(tab, "found") == "1 of 3" and tab.address() == "/?from=chat#top"
}
