// A dish that the player can't see: with no GPU, in a hidden tab, or on a page that's been left.
import test_tabs { BrowserTab, becomes_true, css, open_tab, wait }
import ./helpers {
  advice, all_saved, around_hub, award, drag, finish_sunflower, gauge, go_back, go_forward,
  has_dialog, hold_and_wind, hue_at, is_plated, look, open_in_play, open_kitchen, order, paddle_of,
  panel_words, point, press_keys, press_undo, read_hint, read_menu, reload, serve_sunflower, stir,
  sunflower, visit, wind,
}
import ./keys

with test_tabs

const needs_gpu_words = "This page needs a browser with WebGPU."

test "a browser with no GPU is told so" { expect open_tab("/").is_visible(needs_gpu_words) }

test "a half-wound dish outlasts the loss of the GPU" {
  set_time_limit(12m)
  tab = open_kitchen()
  stir(tab)
  (knob, notches) = read_hint(tab)
  drag(tab, knob, notches.sign())
  tab.lose_gpu()
  wait(10s)
  look(tab)
  expect read_hint(tab) == (knob, notches - notches.sign())
  expect hue_at(tab, 0, 820) == :white
    or hue_at(tab, 20, 840) == :white
    or hue_at(tab, -30, 800) == :white
}

fn take_gpu_away(tab: BrowserTab, is_reloaded: Bool) {
  tab.lose_gpu(missing_for: 30s)
  if is_reloaded { reload(tab) }
  expect becomes_true(5s, () => tab.is_visible(needs_gpu_words))
}

fn wait_for_gpu(tab: BrowserTab) {
  expect tab.is_visible(needs_gpu_words)
  expect becomes_true(40s, () => tab.is_visible("Copy link"))
  wait(1s)
}

test "with no GPU the keys do nothing, and play goes on where it was once there is one" {
  set_time_limit(12m)
  tab = open_in_play(shows_crease: false)
  wind(tab, "yellow", -7)
  is_reloaded = each(true, false)
  take_gpu_away(tab, is_reloaded)
  press_keys(tab, ["h", "down", "right", "z", "z"])
  wait_for_gpu(tab)
  if is_reloaded { reload(tab) }
  expect (gauge(tab, "found"), gauge(tab, "paddle")) == ("1 of 3", "yellow")
  expect tab.is_enabled("Hint")
  finish_sunflower(tab)
  expect advice(tab) == "Served by eye! Every speck is home, after 3 moves."
  expect award(tab) == (3, true)
}

// Every key, a drag round each paddle, and another tab's switch.
fn try_everything(tab: BrowserTab) {
  for command in keys.commands { tab.press(command.keys) }
  for knob in ["blue", "pink", "yellow"] {
    hold_and_wind(tab, knob, 0, 3)
    tab.pointer_up()
  }

  for is_on in ["true", "false"] {
    tab.store(:local, "show-crease", is_on)
    wait(200ms)
  }
}

test "from the moment that the GPU goes, nothing plays the dish or costs its eye" {
  set_time_limit(20m)
  tab = open_kitchen(address: sunflower)
  tab.click("Show Crease")
  state = each("plated", "playing", "asking")
  if state != "plated" {
    stir(tab)
    wind(tab, "yellow", -7)
  }

  (words, saved) = (panel_words(tab), all_saved(tab))
  if state == "asking" { tab.click("Start over") }
  tab.lose_gpu(missing_for: 20s)
  expect not tab.is_visible("Take back my moves")
  try_everything(tab)
  expect becomes_true(5s, () => tab.is_visible(needs_gpu_words))
  try_everything(tab)
  wait_for_gpu(tab)
  expect panel_words(tab) == words and all_saved(tab) == saved
}

test "a dish that's resumed with the switch on and no GPU is a glance only once the GPU is back" {
  set_time_limit(12m)
  tab = leave_sunflower()
  take_gpu_away(tab, true)
  order(tab, "Gravy Boat")
  order(tab, "Sunflower Hotpot")
  is_in_time = each(true, false)
  if is_in_time { tab.store(:local, "show-crease", "false") }
  wait_for_gpu(tab)
  expect gauge(tab, "crease") == (if is_in_time { "" } else { "yellow 9" })
  finish_sunflower(tab)
  expect award(tab) == (3, is_in_time)
}

test "a paddle that's held as the GPU goes stays where it was, and can be let go meanwhile" {
  set_time_limit(12m)
  tab = open_in_play(shows_crease: false)
  hold_and_wind(tab, "yellow", 0, -7)
  wait(2s)
  take_gpu_away(tab, false)
  for notch in [-8.0, -9.0] { point(tab, around_hub(paddle_of(tab, "yellow"), notch)) }
  tab.pointer_up()
  wait_for_gpu(tab)
  expect gauge(tab, "found") == "1 of 3"
}

// Sunflower Hotpot is left with a find and a chance of an eye, and then the switch is turned on.
fn leave_sunflower() -> BrowserTab {
  tab = open_in_play(shows_crease: false)
  wind(tab, "yellow", -7)
  order(tab, "Gravy Boat")
  tab.click("Show Crease")
  tab
}

test "a link that's opened in a background tab costs the eye only if that tab is shown" {
  set_time_limit(12m)
  tab = leave_sunflower()
  background = open_kitchen(address: sunflower, is_hidden: true)
  wait(1s)
  is_shown = each(false, true)
  if is_shown {
    background.show()
    wait(200ms)
    expect gauge(background, "crease") == "yellow 9"
  }

  background.close()
  tab.click("Show Crease")
  order(tab, "Sunflower Hotpot")
  finish_sunflower(tab)
  expect award(tab) == (3, not is_shown) and advice(tab).ends_with("after 3 moves.")
}

test "a tab that's never shown costs no move, star or eye, whatever it opens or hears" {
  set_time_limit(12m)
  tab = leave_sunflower()
  saved = all_saved(tab)
  background = open_kitchen(is_hidden: true)
  wait(1s)
  for address in ["/?dish=3&seed=2", "/?dish=x", "/?dish=5&seed=0", sunflower] {
    visit(background, address)
    wait(1s)
    expect (address, all_saved(tab)) == (address, saved)
  }

  for _ in 0..2 { tab.click("Show Crease") }
  background.lose_gpu()
  wait(10s)
  reload(background)
  wait(1s)
  expect all_saved(tab) == saved
}

test "Stir afresh's question goes with the GPU, and throws nothing out until it's asked again" {
  set_time_limit(12m)
  tab = open_in_play()
  wind(tab, "yellow", -7)
  tab.click("Stir afresh")
  expect tab.is_visible("Throw it out")
  take_gpu_away(tab, false)
  expect tab.count(css("dialog")) == 0
  wait_for_gpu(tab)
  expect tab.count(css("dialog")) == 0 and gauge(tab, "found") == "1 of 3"
  tab.click("Copy link")
  expect tab.copied() == "https://page.test{sunflower}"
  tab.click("Stir afresh")
  tab.click("Throw it out")
  expect tab.texts(css("h2")) == ["Sunflower Hotpot"] and tab.is_enabled("Stir it up")
}

test "Back shows the newer attempt, and the next move adds to it" {
  set_time_limit(12m)
  tab = open_in_play()
  visit(tab, sunflower)
  wind(tab, "yellow", -7)
  wind(tab, "blue", 5)
  go_back(tab)
  expect gauge(tab, "found") == "2 of 3"
  wind(tab, "blue", 1)
  reload(tab)
  expect gauge(tab, "found") == "1 of 3"
  press_undo(tab)
  expect gauge(tab, "found") == "2 of 3"
  wind(tab, "pink", 5)
  expect advice(tab) == "Served! Every speck is home, after 3 moves."
}

test "Back resumes the dish last played, and Forward doesn't bring it back once it's served" {
  set_time_limit(12m)
  tab = open_in_play(address: "/?dish=5&seed=0")
  visit(tab, sunflower)
  order(tab, "Allotment Stew")
  for (knob, notches) in [("yellow", -5), ("blue", 5), ("pink", 3)] { wind(tab, knob, notches) }
  go_back(tab)
  expect tab.texts(css("h2")) == ["Allotment Stew"] and gauge(tab, "found") == "3 of 4"
  wind(tab, "yellow", -4)
  expect advice(tab) == "Served! Every speck is home, after 4 moves."
  go_forward(tab)
  expect is_plated(tab, "Nothing Touching") and read_menu(tab).attempts == []
  tab.click("Menu")
  expect tab.count(css(".dishes button:nth-child(5) .won")) == 3
}

test "however a page was left, Back shows and saves just what loading it afresh would" {
  set_time_limit(20m)
  tab = open_kitchen(address: sunflower)
  tab.click("Show Crease")
  left = each("plated", "under the lid", "turning", "asking", "served", "by a fragment")
  if left == "under the lid" { tab.click("Stir it up") }
  if left is "turning" | "asking" | "served" { stir(tab) }
  if left == "turning" { tab.press("right") }
  if left == "served" { serve_sunflower(tab) }
  if left == "asking" {
    wind(tab, "blue", 1)
    visit(tab, "/?dish=3&seed=2")
    expect has_dialog(tab)
  }

  // The next page moves on at this dish, and ends at another with the switch on.
  address = tab.address()
  visit(tab, if left == "by a fragment" { "{sunflower}#top" } else { "{sunflower}&from=chat" })
  if tab.is_visible("Stir it up") { stir(tab) }
  wind(tab, "pink", 1)
  order(tab, "Dinner With a Grin")
  tab.click("Show Crease")
  tab.click("Stir it up")

  saved = all_saved(tab)
  go_back(tab)

  // Another browser has saved the same things, and loads the address afresh.
  twin = open_kitchen(address: address, browser: "twin", saved: saved)
  wait(2s)
  expect tab.screen() == twin.screen()
  expect all_saved(tab) == all_saved(twin)
}
