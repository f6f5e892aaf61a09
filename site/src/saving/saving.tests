// What the page keeps from one visit to the next, and between tabs.
import json
import test_tabs { css, open_blank_tab, wait }
import ../helpers {
  MenuWords, advice, award, finish_sunflower, follow_hint, gauge, has_crease, has_dialog,
  hold_and_wind, hue_at, is_plated, look, open_in_play, open_kitchen, order, panel_words,
  press_keys, press_undo, read_hint, read_menu, reload, serve_sunflower, stars_won, stir, sunflower,
  visit, wind,
}
import ../play/menu
import ../rules/rings { Rings }

with test_tabs

test "a dish that's closed under the lid, or with a paddle held, comes back as it was when still" {
  set_time_limit(12m)
  tab = open_kitchen()
  tab.click("Stir it up")
  reload(tab)
  (knob, notches) = read_hint(tab)
  press_keys(tab, [if notches > 0 { "right" } else { "left" }])
  still = panel_words(tab)
  hold_and_wind(tab, knob, 0, notches.sign())
  wait(1s)
  expect read_hint(tab) == (knob, notches - 2 * notches.sign())

  reload(tab)
  expect panel_words(tab) == still and read_hint(tab) == (knob, notches - notches.sign())

  // There's no lid, and the other paddle's knob still points up.
  look(tab)
  expect hue_at(tab, 0, 600) != :teal
  expect (hue_at(tab, -330, -170) == :blue, hue_at(tab, 346, -170) == :pink)
    == (knob != "blue", knob != "pink")
}

test "Next dish resumes that dish's attempt, and the page opens on the dish last played" {
  set_time_limit(12m)
  tab = open_kitchen()
  order(tab, "Dinner With a Grin")
  stir(tab)
  press_keys(tab, ["down", "right"])
  left = panel_words(tab)

  // Only looking at a dish isn't playing it.
  order(tab, "Gravy Boat")
  reload(tab)
  expect panel_words(tab) == left

  order(tab, "Nothing Touching")
  stir(tab)
  follow_hint(tab)
  tab.click("Next dish")
  expect panel_words(tab) == left
  order(tab, "Nothing Touching")
  expect tab.is_visible("Stir it up")
}

test "stars and sound that were saved before there were attempts carry over" {
  tab = open_blank_tab()
  tab.store(:local, "progress", `{"best":[3,null,2]}`)
  tab.store(:local, "sound", "false")
  tab.visit("/")
  expect tab.texts(css("h2")) == ["Dinner With a Grin"]
  expect tab.attribute("Sound", "aria-pressed") == "false"
  tab.click("Menu")
  expect List.filled_by(3, k => tab.count(css(".dishes button:nth-child({k + 1}) .won")))
    == [3, 0, 2]
}

test "a reload keeps the moves, and the find that divides them" {
  set_time_limit(12m)
  tab = open_kitchen(address: sunflower)
  expect is_plated(tab, "Sunflower Hotpot") and tab.address() == sunflower
  tab.click("Stir it up")
  expect tab.address() == "/"
  wait(5s)
  wind(tab, "yellow", -7)
  wind(tab, "yellow", -2)
  reload(tab)
  expect (gauge(tab, "found"), gauge(tab, "crease")) == ("0 of 3", "yellow 66")
  press_undo(tab)
  expect gauge(tab, "found") == "1 of 3"
  reload(tab)
  expect gauge(tab, "found") == "1 of 3"
  press_undo(tab)
  expect gauge(tab, "found") == "0 of 3" and tab.is_disabled("Undo")
}

test "a hint outlasts a reload, and its star stays paid after the dish is served" {
  set_time_limit(12m)
  tab = open_in_play()
  wind(tab, "yellow", -7)
  tab.click("Hint")
  wind(tab, "blue", 2)
  reload(tab)
  expect read_hint(tab) == ("blue", 3)
  wind(tab, "blue", 3)
  wind(tab, "pink", 5)
  expect stars_won(tab) == 2 and advice(tab) == "Served! Every speck is home, after 3 moves."
  reload(tab)
  expect is_plated(tab, "Nothing Touching")

  visit(tab, sunflower)
  stir(tab)
  serve_sunflower(tab)
  expect stars_won(tab) == 2
}

test "a hidden turn isn't charged twice, even by way of another seed that hides the same turns" {
  set_time_limit(12m)
  dish = menu.dish(2)
  twin = List
      .filled_by(9000, k => k + 1)
      .first_where(seed => dish.scramble(seed) == dish.scramble(0))
    else panic("no other seed does")
  tab = open_in_play()
  tab.click("Hint")
  visit(tab, "/?dish=3&seed={twin}")
  expect read_hint(tab) == ("yellow", -7)

  // This link throws the attempt out.
  visit(tab, "/?dish=3&seed=2")
  visit(tab, "/?dish=3&seed={twin}")
  stir(tab)
  if each(true, false) { tab.click("Hint") }
  serve_sunflower(tab)
  expect stars_won(tab) == 2
}

test "an attempt that's impossible or unreadable is dropped alone" {
  set_time_limit(12m)
  tab = open_in_play()
  wind(tab, "yellow", -7)
  order(tab, "Nothing Touching")
  stir(tab)
  follow_hint(tab)
  order(tab, "Allotment Stew")
  stir(tab)
  wind(tab, "blue", 1)
  saved = tab.stored(:local, "attempt/5") else panic("it wasn't saved")
  expect read_menu(tab).attempts
    == ["Sunflower Hotpot: 1 of 3 found", "Allotment Stew: 0 of 4 found"]

  // No link or served dish leads this far.
  var far = Game(20_000, 0, Frozen.of(Rings()))
  far.begin()
  tab.store(:local, "attempt/20001", json.encode(far.attempt))
  for spoiled in [saved.replace(`"moves":[{"paddle":0`, `"moves":[{"paddle":4`), saved[..40]] {
    expect spoiled != saved
    tab.store(:local, "attempt/5", spoiled)
    reload(tab)
    expect is_plated(tab, "Dinner With a Grin")
    expect read_menu(tab)
      == MenuWords { specials: ["No. 1"], attempts: ["Sunflower Hotpot: 1 of 3 found"], eyes: [] }
  }

  tab.click("Menu")
  expect tab.count(css(".dishes button:first-child .won")) == 3
}

test "two tabs keep each other's attempts at different dishes" {
  set_time_limit(12m)
  first = open_in_play()
  wind(first, "yellow", -7)
  second = open_in_play(address: "/?dish=5&seed=0")
  first.click("Menu")
  wind(second, "yellow", -5)
  wind(second, "blue", 5)
  expect first.texts(css(".attempt")) == ["1 of 3 found", "2 of 4 found"]
  first.click("Close")
  first.press("down")
  first.close()
  second.close()

  tab = open_kitchen()
  expect tab.texts(css("h2")) == ["Allotment Stew"] and gauge(tab, "found") == "2 of 4"
  expect read_menu(tab).attempts
    == ["Sunflower Hotpot: 1 of 3 found", "Allotment Stew: 2 of 4 found"]
  order(tab, "Sunflower Hotpot")
  expect not has_dialog(tab) and gauge(tab, "found") == "1 of 3"
  reload(tab)
  expect tab.texts(css("h2")) == ["Sunflower Hotpot"]
}

test "of two tabs on one dish, the one that moved last is kept, and both of their payments" {
  set_time_limit(12m)
  (first, second) = (open_kitchen(address: sunflower), open_kitchen(address: sunflower))
  stir(first)
  wind(first, "yellow", -7)

  // None of these is a move.
  stir(second)
  press_keys(second, ["down", "h"])
  expect read_menu(second).attempts == ["Sunflower Hotpot: 1 of 3 found"]

  wind(second, "pink", 1)
  first.press("down")
  expect read_menu(first).attempts == ["Sunflower Hotpot: 0 of 3 found"]
  first.click("Hint")
  wind(first, "blue", 5)
  expect read_menu(first).attempts == ["Sunflower Hotpot: 2 of 3 found"]
  wind(first, "pink", 5)
  second.press("down")
  expect stars_won(first) == 1 and read_menu(second).attempts == []
}

test "two tabs that serve at the same moment keep each other's stars" {
  set_time_limit(12m)
  tabs = [open_in_play(address: "/?dish=1&seed=0"), open_in_play()]
  wind(tabs[1], "yellow", -7)
  wind(tabs[1], "blue", 5)
  tabs[1].press("h")
  for tab in tabs {
    notches = read_hint(tab).1
    for _ in 0..notches.abs() {
      tab.press(if notches > 0 { "right" } else { "left" })
    }
  }

  wait(2s)
  expect tabs[0].stored(:local, "progress") == `{"best":[3,null,2]}`
}

const wont_save_words = "This browser won't save your game, but you can play on."

test "a browser that won't save is played on, and gets everything once it will" {
  set_time_limit(12m)
  tab = open_kitchen(address: sunflower)
  tab.set_storage_full(true)
  stir(tab)
  expect tab.texts(css(".notice")) == [wont_save_words]
  tab.click("Sound")
  tab.click("Hint")
  wind(tab, "yellow", -7)
  order(tab, "Nothing Touching")
  stir(tab)
  follow_hint(tab)
  expect stars_won(tab) == 3 and read_menu(tab).attempts == ["Sunflower Hotpot: 1 of 3 found"]
  order(tab, "Sunflower Hotpot")
  expect gauge(tab, "found") == "1 of 3" and tab.stored_keys(:local).is_empty()

  // Another tab finds room for its stars meanwhile.
  tab.set_storage_full(false)
  tab.store(:local, "progress", `{"best":[null,2]}`, is_heard: false)
  wind(tab, "blue", 5)
  expect tab.count(css(".notice")) == 0
  reload(tab)
  wind(tab, "pink", 5)
  expect tab.stored(:local, "progress") == `{"best":[3,2,2]}`
    and tab.stored(:local, "sound") == "false"
}

test "a save that was refused doesn't later replace what another tab has moved since" {
  set_time_limit(12m)
  tab = open_in_play()
  wind(tab, "yellow", -7)
  other_tabs = tab.stored(:local, "attempt/3")
  press_undo(tab)
  tab.set_storage_full(true)
  wind(tab, "pink", 1)
  expect tab.texts(css(".notice")) == [wont_save_words]
  tab.set_storage_full(false)
  tab.store(:local, "attempt/3", other_tabs)
  order(tab, "Nothing Touching")
  tab.click("Stir it up")
  expect tab.stored(:local, "attempt/3") == other_tabs and tab.count(css(".notice")) == 0
}

test "stars that another tab has overwritten are put back beside its own" {
  set_time_limit(12m)
  tab = open_in_play(address: "/?dish=1&seed=0")
  follow_hint(tab)
  tab.store(:local, "progress", `{"best":[null,2]}`)
  wait(1s)
  expect tab.stored(:local, "progress") == `{"best":[3,2]}`
}

test "a dish that's left for another while a paddle is turning is kept with that turn finished" {
  set_time_limit(12m)
  tab = open_in_play()
  wind(tab, "yellow", 0)
  for _ in 0..7 { tab.press("left") }
  expect gauge(tab, "found") == "0 of 3"
  order(tab, "Gravy Boat")
  expect read_menu(tab).attempts == ["Sunflower Hotpot: 1 of 3 found"]
  order(tab, "Sunflower Hotpot")
  expect (gauge(tab, "found"), gauge(tab, "crease")) == ("1 of 3", "yellow 9")
}

// The text that players' browsers already have, so it must go on being written and read just so.
const unaided_key = "unaided/3/1-5,0-5,2+7"
const paid_key = "paid/3/1-5,0-5,2+7/3"

const saved_after_a_hint: List<(Text, Text)> = [
  (
    "attempt/3",
    `{"seed":0,"moves":[{"paddle":2,"notches":-7}],"tangle":[{"paddle":1,"notches":-5},{"paddle":0,"notches":-5}],"chosen":2}`,
  ),
  ("eye/2", "won"),
  ("last-played", "3"),
  (paid_key, "paid"),
  ("progress", `{"best":[null,3]}`),
  ("show-crease", "false"),
  ("sound", "false"),
]

test "each thing is saved under the key, and as the text, that it always has been" {
  set_time_limit(12m)
  tab = open_kitchen(address: "/?dish=2&seed=0")
  tab.click("Sound")
  tab.click("Show Crease")
  stir(tab)
  wind(tab, "pink", 6)
  wind(tab, "blue", 5)
  visit(tab, sunflower)
  stir(tab)
  expect tab.stored(:local, unaided_key) == "so far"
  tab.click("Hint")
  wind(tab, "yellow", -7)
  expect tab.stored(:local, unaided_key) is none
  for (key, text) in saved_after_a_hint { expect (key, tab.stored(:local, key)) == (key, text) }
}

test "a browser that has just those keys plays on from them" {
  set_time_limit(12m)
  var saved = Map.of(saved_after_a_hint, pair => pair)
  is_unaided = each(false, true)
  if is_unaided {
    _ = saved.swap_remove(paid_key)
    saved[unaided_key] = "so far"
  }

  tab = open_kitchen(saved: saved)
  expect tab.texts(css("h2")) == ["Sunflower Hotpot"] and not has_crease(tab)
  expect (gauge(tab, "found"), gauge(tab, "paddle")) == ("1 of 3", "yellow")
  expect read_menu(tab).eyes == ["Dinner With a Grin: 3"]
  finish_sunflower(tab)
  expect award(tab) == (if is_unaided { (3, true) } else { (2, false) })
  expect advice(tab).ends_with("! Every speck is home, after 3 moves.")
}
