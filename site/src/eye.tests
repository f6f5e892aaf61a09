// Serving by eye.
import test_tabs { BrowserTab, becomes_true, css, wait }
import ./helpers {
  advice, award, finish_sunflower, gauge, has_crease, open_in_play, open_kitchen, order, press_undo,
  read_hint, read_menu, reload, serve_another_sunflower, serve_sunflower, stir, sunflower, visit,
  wind,
}

with test_tabs

fn start_over(tab: BrowserTab) {
  tab.click("Start over")
  tab.click("Take back my moves")
}

test "a dish that's served with no Crease and no hint earns an eye" {
  set_time_limit(12m)
  tab = open_in_play(shows_crease: false)
  serve_sunflower(tab)
  expect advice(tab) == "Served by eye! Every speck is home, after 3 moves."
  expect award(tab) == (3, true)

  // It's too late for the switch to matter.
  tab.click("Show Crease")
  tab.click("Replay")
  expect becomes_true(30s, () => tab.is_enabled("Replay"))
  expect award(tab) == (3, true)
  tab.click("Show Crease")
  reload(tab)
  expect not tab.is_checked("Show Crease") and read_menu(tab).eyes == ["Sunflower Hotpot: 3"]
}

test "one glance at Crease costs the eye, and Start over doesn't wipe it out" {
  set_time_limit(12m)
  tab = open_in_play(shows_crease: false)
  wind(tab, "yellow", -7)
  tab.click("Show Crease")
  expect (gauge(tab, "crease"), gauge(tab, "found")) == ("yellow 9", "1 of 3")
  tab.click("Show Crease")
  start_over(tab)
  serve_sunflower(tab)
  expect advice(tab) == "Served! Every speck is home, after 3 moves." and award(tab) == (3, false)
  expect read_menu(tab).eyes == []
}

test "a free hint costs the eye" {
  set_time_limit(12m)
  tab = open_in_play(shows_crease: false)
  wind(tab, "yellow", -7)
  wind(tab, "yellow", -2)
  tab.click("Hint")
  expect read_hint(tab) == ("yellow", 2)
  for (knob, notches) in [("yellow", 2), ("blue", 5), ("pink", 5)] { wind(tab, knob, notches) }
  expect award(tab) == (3, false)
}

test "Undo and Start over are allowed, and the menu keeps the eye however the dish is served later" {
  set_time_limit(12m)
  tab = open_in_play(shows_crease: false)
  wind(tab, "pink", 1)
  press_undo(tab)
  wind(tab, "yellow", -7)
  start_over(tab)
  serve_sunflower(tab)
  expect advice(tab) == "Served by eye! Every speck is home, after 3 moves."
  expect award(tab) == (3, true)

  visit(tab, "/?dish=3&seed=2")
  tab.click("Show Crease")
  stir(tab)
  tab.click("Hint")
  for (knob, notches) in [("yellow", -6), ("pink", 6), ("yellow", -7)] { wind(tab, knob, notches) }
  expect award(tab) == (2, false) and read_menu(tab).eyes == ["Sunflower Hotpot: 3"]
}

test "Stir afresh gives another chance of an eye" {
  set_time_limit(12m)
  tab = open_in_play()
  tab.click("Show Crease")
  tab.click("Stir afresh")
  stir(tab)
  serve_another_sunflower(tab)
  expect award(tab) == (3, true)
}

test "the first dish is never served by eye, but a later one is" {
  set_time_limit(12m)
  tab = open_in_play(address: "/?dish=1&seed=0", shows_crease: false)
  wind(tab, "blue", 5)
  expect award(tab) == (3, false)
  visit(tab, "/?dish=5&seed=0")
  stir(tab)
  expect advice(tab).starts_with("Streaks can lead") and not advice(tab).contains("Crease")
  for (knob, notches) in [("yellow", -5), ("blue", 5), ("pink", 3), ("yellow", -4)] {
    wind(tab, knob, notches)
  }

  expect advice(tab) == "Served by eye! Every speck is home, after 4 moves."
  expect read_menu(tab).eyes == ["Allotment Stew: 3"]
}

test "the switch does no harm under the lid, but does once the lid is off" {
  set_time_limit(12m)
  tab = open_kitchen(address: sunflower)
  tab.click("Stir it up")
  is_in_time = each(true, false)
  wait(if is_in_time { 2500ms } else { 4s })
  expect has_crease(tab) != is_in_time
  tab.click("Show Crease")
  wait(2s)
  serve_sunflower(tab)
  expect award(tab) == (3, is_in_time)
}

test "a link can't win back a paid star by serving its scramble by eye" {
  set_time_limit(12m)
  tab = open_in_play(shows_crease: false)
  tab.click("Hint")
  serve_sunflower(tab)
  visit(tab, sunflower)
  stir(tab)
  serve_sunflower(tab)
  expect award(tab) == (2, false) and read_menu(tab).eyes == []
}

fn glance(tab: BrowserTab) {
  tab.click("Show Crease")
  expect has_crease(tab)
  tab.click("Show Crease")
}

// This starts with yellow found, and ends there.
fn take_free_hint(tab: BrowserTab) {
  wind(tab, "yellow", -2)
  tab.click("Hint")
  wind(tab, "yellow", 2)
}

test "leaving a dish and coming back neither costs its eye nor wipes out a glance or a hint" {
  set_time_limit(20m)
  tab = open_in_play(shows_crease: false)
  wind(tab, "yellow", -7)
  aid = each("none", "glance", "hint", "glance with storage full")
  tab.set_storage_full(aid == "glance with storage full")
  if aid == "hint" { take_free_hint(tab) } else if aid != "none" { glance(tab) }
  reload(tab)
  tab.set_storage_full(false)

  // Crease is on show for another dish meanwhile.
  order(tab, "Gravy Boat")
  stir(tab)
  glance(tab)
  order(tab, "Sunflower Hotpot")
  finish_sunflower(tab)
  expect award(tab) == (3, aid == "none")
}

test "a dish that's left under the lid comes back in play, where the switch counts" {
  set_time_limit(12m)
  tab = open_kitchen(address: sunflower)
  tab.click("Stir it up")
  order(tab, "Gravy Boat")
  is_in_time = each(true, false)
  if is_in_time { tab.click("Show Crease") }
  reload(tab)
  expect has_crease(tab) != is_in_time
  if not is_in_time { tab.click("Show Crease") }
  reload(tab)
  serve_sunflower(tab)
  expect award(tab) == (3, is_in_time)
}

test "a glance in an earlier attempt at the scramble does no harm" {
  set_time_limit(12m)
  tab = open_in_play(shows_crease: false)
  glance(tab)
  serve_sunflower(tab)
  expect award(tab) == (3, false)
  visit(tab, sunflower)
  stir(tab)
  serve_sunflower(tab)
  expect award(tab) == (3, true)
}

test "an attempt from before there was a switch is resumed, but can't be served by eye" {
  set_time_limit(12m)
  tab = open_kitchen()
  tab.click("Show Crease")
  tangle = `[{"paddle":1,"notches":-5},{"paddle":0,"notches":-5}]`
  moves = `[{"paddle":2,"notches":-7}]`
  tab.store(
    :local,
    "attempt/3",
    `{"seed":0,"moves":` + moves + `,"tangle":` + tangle + `,"chosen":2}`,
  )
  order(tab, "Sunflower Hotpot")
  finish_sunflower(tab)
  expect award(tab) == (3, false)
}

test "a glance or a hint in one tab counts in another on that scramble, even once it's served" {
  set_time_limit(20m)
  first = open_in_play(shows_crease: false)
  wind(first, "yellow", -7)
  second = open_kitchen()
  first.hide()
  aid = each("none", "glance", "hint")
  if aid == "glance" { glance(second) }
  if aid == "hint" { take_free_hint(second) }
  finish_sunflower(second)
  first.show()
  finish_sunflower(first)
  expect [award(first), award(second)] == [(3, aid == "none"), (3, aid == "none")]
}

test "stirring a scramble up in a second tab doesn't wipe out the first one's glance" {
  set_time_limit(12m)
  second = open_kitchen(address: sunflower)
  first = open_in_play(shows_crease: false)
  wind(first, "yellow", -7)
  glance(first)
  first.close()
  stir(second)
  reload(second)
  finish_sunflower(second)
  expect award(second) == (3, false)
}

test "another tab's switch is a glance here too, unless this tab is hidden" {
  set_time_limit(12m)
  first = open_in_play(shows_crease: false)
  second = open_kitchen(address: "/?dish=5&seed=0")
  is_hidden = each(true, false)
  if is_hidden { first.hide() }
  for _ in 0..2 {
    second.click("Show Crease")
    wait(1s)
  }

  first.show()
  serve_sunflower(first)
  expect award(first) == (3, is_hidden)
}

test "dishes that were served before there was a switch have no eye" {
  set_time_limit(12m)
  tab = open_kitchen()
  tab.store(:local, "progress", `{"best":[3,3,3]}`)
  reload(tab)
  expect tab.texts(css("h2")) == ["Fish Friday"] and read_menu(tab).eyes == []
}

test "two tabs that serve by eye at the same moment both get their eyes, as an open menu shows" {
  set_time_limit(12m)
  first = open_in_play(shows_crease: false)
  second = open_in_play(address: "/?dish=5&seed=0")
  for (knob, notches) in [("yellow", -7), ("blue", 5), ("pink", 4)] { wind(first, knob, notches) }
  for (knob, notches) in [("yellow", -5), ("blue", 5), ("pink", 3), ("yellow", -3)] {
    wind(second, knob, notches)
  }

  first.press("right")
  second.press("left")
  first.click("Menu")
  wait(2s)
  expect first.count(css(".dishes .eye")) == 2

  // An older page saves the stars as it always has.
  first.close()
  second.store(:local, "progress", `{"best":[1,null,3,null,3]}`, is_heard: false)
  reload(second)
  expect read_menu(second).eyes == ["Sunflower Hotpot: 3", "Allotment Stew: 3"]
}

test "an eye that the browser won't save is shown, and is saved once it will" {
  set_time_limit(12m)
  tab = open_kitchen(address: sunflower)
  tab.set_storage_full(true)
  tab.click("Show Crease")
  stir(tab)
  serve_sunflower(tab)
  expect award(tab) == (3, true) and read_menu(tab).eyes == ["Sunflower Hotpot: 3"]
  tab.set_storage_full(false)
  tab.click("Next dish")
  stir(tab)
  reload(tab)
  expect read_menu(tab).eyes == ["Sunflower Hotpot: 3"]
}
