// Playing dishes through, by the page's buttons, gauges and menu.
import test_tabs { css, wait }
import ./helpers {
  advice, drag, follow_hint, hue_at, hue_on_side_plate, hues_around, look, open_in_play,
  open_kitchen, order, press_keys, read_crease, read_hint, stir,
}

with test_tabs

test "the first two dishes can be played through, with the gauges, Undo and hints" {
  set_time_limit(12m)
  tab = open_kitchen()
  expect tab.is_visible("Nothing Touching") and tab.is_visible("Dish 1 · 1 hidden turn")
  stir(tab)
  follow_hint(tab)
  expect advice(tab) == "Served! Every speck is home, after 1 move."

  tab.click("Next dish")
  expect tab.is_visible("Dinner With a Grin") and tab.is_visible("Dish 2 · 2 hidden turns")
  stir(tab)
  streaks = tab.texts(css("#streaks"))
  expect tab.is_visible("0 of 2") and tab.is_disabled("Undo")
  drag(tab, "blue", 2)
  expect tab.texts(css("#streaks")) != streaks
  tab.click("Undo")
  wait(1s)
  expect tab.texts(css("#streaks")) == streaks

  tab.click("Hint")
  follow_hint(tab)
  expect tab.is_visible("1 of 2") and tab.count(css(".pips .found")) == 1
  tab.click("Hint")
  follow_hint(tab)
  expect advice(tab) == "Served! Every speck is home, after 2 moves."
  expect tab.count(css("footer .won")) == 1

  tab.click("Replay")
  expect advice(tab) == "Here's what happened under the lid, and how it comes undone."
}

test "Crease names the chosen paddle and dips at its right notch, and Found follows Undo" {
  set_time_limit(12m)
  tab = open_in_play()
  for knob in ["blue", "pink", "yellow"] {
    expect read_crease(tab).0 == knob
    tab.press("down")
  }

  tab.press("h")
  (knob, notches) = read_hint(tab)
  way = if notches > 0 { "right" } else { "left" }
  var readings: List<(Text, Int)> = [read_crease(tab)]
  for _ in 0..notches.abs() + 2 {
    press_keys(tab, [way])
    readings.push(read_crease(tab))
  }

  lowest = readings[notches.abs()]
  expect lowest.0 == knob and readings.count(((_, crease)) => crease <= lowest.1) == 1
  expect tab.is_visible("0 of 3")
  press_keys(tab, ["down", "z"])
  expect read_crease(tab) == lowest and tab.is_visible("1 of 3")
  press_keys(tab, ["z"])
  expect read_crease(tab) == readings[0] and tab.is_visible("0 of 3") and tab.is_disabled("Undo")
}

test "stars are saved, and the menu lists them and cooks any dish" {
  set_time_limit(12m)
  tab = open_kitchen()
  stir(tab)
  follow_hint(tab)
  expect tab.count(css("footer .won")) == 3
  tab.reload()
  tab.set_gpu_drawing(false)
  expect tab.texts(css("h2")) == ["Dinner With a Grin"]

  tab.click("Menu")
  expect tab.count(css(".dishes button")) == 13 and tab.count(css(".dishes .won")) == 3
  expect tab.count(css(".dishes button:first-child .won")) == 3
  expect tab.texts(css(".dishes small"))[11] == "7 paddles, 10 turns"
  tab.click("Close")
  order(tab, "Gravy Boat")
  expect tab.is_visible("Dish 7 · 5 hidden turns")

  // The boat's hull is of carrots, and the sea of peas.
  look(tab)
  expect [hue_at(tab, 0, 420), hue_on_side_plate(tab, 0, 420)] == [:orange, :orange]
  expect hues_around(tab, 0, 830, 40).has(:green)
}
