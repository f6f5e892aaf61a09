import test_tabs { css, wait }
import ./helpers { open_in_play, open_kitchen, press_keys, read_crease, read_hint }

with test_tabs

test "a dish can be played with the keys that the help lists" {
  set_time_limit(12m)
  tab = open_kitchen()
  tab.press("enter")
  wait(4s)
  (knob, notches) = read_hint(tab)
  expect read_crease(tab).0 == knob
  for _ in 0..notches.abs() {
    tab.press(if notches > 0 { "right" } else { "left" })
  }

  wait(2s)
  expect tab.is_focused("Next dish")

  tab.click("Help")
  expect tab.is_visible("How to unstir") and tab.is_visible("Wind counterclockwise")
  expect tab.has_text(css("dialog"), "Show Crease") and tab.has_text(css("dialog"), "served by eye")
}

test "H takes a hint, and Z takes back one move at a time" {
  set_time_limit(12m)
  tab = open_in_play()
  streaks = tab.texts(css("#streaks"))
  tab.press("h")
  hint = read_hint(tab)

  // The hint has chosen its paddle, so this winds that one the wrong way, and then another.
  wrong_way = if hint.1 > 0 { "left" } else { "right" }
  press_keys(tab, [wrong_way, wrong_way, "down", "right"])
  expect read_hint(tab).0 != hint.0
  press_keys(tab, ["z"])
  expect read_hint(tab) == (hint.0, hint.1 + 2 * hint.1.sign()) and not tab.is_disabled("Undo")
  press_keys(tab, ["z"])
  expect read_hint(tab) == hint and tab.is_disabled("Undo")

  // With no moves left, Z doesn't go on to undo a hidden turn.
  press_keys(tab, ["z"])
  expect read_hint(tab) == hint and tab.texts(css("#streaks")) == streaks
}

test "the up and down arrows go opposite ways round the paddles" {
  set_time_limit(12m)
  tab = open_in_play()
  tab.press("h")
  knobs: List<Text> = ["blue", "pink", "yellow"]
  first = knobs.find(read_hint(tab).0) else panic("no such knob")
  for (key, places) in [("up", 2), ("up", 1), ("up", 0), ("down", 1), ("down", 2), ("down", 0)] {
    // After a slip, the hint names the paddle that was wound.
    press_keys(tab, [key, "right"])
    expect read_hint(tab).0 == knobs[(first + places) % 3]
    press_keys(tab, ["left"])
  }
}

test "keys don't play the dish from behind a dialog" {
  set_time_limit(12m)
  tab = open_in_play()
  for dialog in ["Help", "Menu"] {
    tab.click(dialog)
    press_keys(tab, ["h", "right"])
    tab.click("Close")
    expect not tab.is_disabled("Hint") and tab.is_disabled("Undo")
  }

  press_keys(tab, ["h", "right"])
  expect tab.is_disabled("Hint") and not tab.is_disabled("Undo")
}
