// A dish that the player can't see.
import test_tabs { BrowserTab, becomes_true, css, wait }
import ./helpers {
  advice, award, finish_sunflower, gauge, press_keys, reload, stir_without_crease, wind,
}

with test_tabs

const needs_gpu_words = "This page needs a browser with WebGPU."

fn take_gpu_away(tab: BrowserTab, is_reloaded: Bool) {
  tab.lose_gpu(missing_for: 30s)
  if is_reloaded { reload(tab) }
  expect becomes_true(5s, () => tab.is_visible(needs_gpu_words))
}

fn wait_for_gpu(tab: BrowserTab) {
  expect tab.is_visible(needs_gpu_words)
  expect becomes_true(40s, () => tab.is_visible("Copy link"))
  wait(1s)
}

test "with no GPU the keys do nothing, and play goes on where it was once there is one" {
  set_time_limit(12m)
  tab = stir_without_crease()
  wind(tab, "yellow", -7)
  is_reloaded = each(true, false)
  take_gpu_away(tab, is_reloaded)
  press_keys(tab, ["h", "down", "right", "z", "z"])
  wait_for_gpu(tab)
  if is_reloaded { reload(tab) }
  expect (gauge(tab, "found"), gauge(tab, "paddle")) == ("1 of 3", "yellow")
  expect tab.is_enabled("Hint")
  finish_sunflower(tab)
  expect advice(tab) == "Served by eye! Every speck is home, after 3 moves."
  expect award(tab) == (3, true)
}
