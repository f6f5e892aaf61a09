// What the page keeps from one visit to the next.
import test_tabs { css, open_blank_tab, wait }
import ./helpers {
  follow_hint, hold_and_wind, hue_at, look, open_kitchen, order, panel_words, press_keys, read_hint,
  reload, stir,
}

with test_tabs

test "a dish that's closed under the lid, or with a paddle held, comes back as it was when still" {
  set_time_limit(12m)
  tab = open_kitchen()
  tab.click("Stir it up")
  reload(tab)
  (knob, notches) = read_hint(tab)
  press_keys(tab, [if notches > 0 { "right" } else { "left" }])
  still = panel_words(tab)
  hold_and_wind(tab, knob, 0, notches.sign())
  wait(1s)
  expect read_hint(tab) == (knob, notches - 2 * notches.sign())

  reload(tab)
  expect panel_words(tab) == still and read_hint(tab) == (knob, notches - notches.sign())

  // There's no lid, and the other paddle's knob still points up.
  look(tab)
  expect hue_at(tab, 0, 600) != :teal
  expect (hue_at(tab, -330, -170) == :blue, hue_at(tab, 346, -170) == :pink)
    == (knob != "blue", knob != "pink")
}

test "Next dish resumes that dish's attempt, and the page opens on the dish last played" {
  set_time_limit(12m)
  tab = open_kitchen()
  order(tab, "Dinner With a Grin")
  stir(tab)
  press_keys(tab, ["down", "right"])
  left = panel_words(tab)

  // Only looking at a dish isn't playing it.
  order(tab, "Gravy Boat")
  reload(tab)
  expect panel_words(tab) == left

  order(tab, "Nothing Touching")
  stir(tab)
  follow_hint(tab)
  tab.click("Next dish")
  expect panel_words(tab) == left
  order(tab, "Nothing Touching")
  expect tab.is_visible("Stir it up")
}

test "stars and sound that were saved before there were attempts carry over" {
  tab = open_blank_tab()
  tab.store(:local, "progress", `{"best":[3,null,2]}`)
  tab.store(:local, "sound", "false")
  tab.visit("/")
  expect tab.texts(css("h2")) == ["Dinner With a Grin"]
  expect tab.attribute("Sound", "aria-pressed") == "false"
  tab.click("Menu")
  expect List.filled_by(3, k => tab.count(css(".dishes button:nth-child({k + 1}) .won")))
    == [3, 0, 2]
}
