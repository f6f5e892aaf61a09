// The two switches. What Show Crease costs is tested in eye.tests.
import test_tabs { css, open_tab, wait }
import ../helpers {
  advice, gauge, has_crease, hold_and_wind, open_in_play, open_kitchen, order, panel_words,
  press_keys, read_hint, reload, stir, sunflower, wind,
}

with test_tabs

test "with the switch off, the page names the paddle, but has no Crease reading or tip" {
  set_time_limit(12m)
  tab = open_kitchen(address: sunflower)
  expect tab.is_checked("Show Crease")
  tab.click("Show Crease")
  stir(tab)
  expect tab.texts(css(".readout > span"))
    == ["Streaks", "×2.51", "Paddle", "blue", "Found", "0 of 3"]
  expect tab.count(css(".gauge")) == 1 and not advice(tab).contains("Crease")

  // The keys still work while the switch has the focus.
  tab.focus("Show Crease")
  wind(tab, "yellow", -7)
  tab.click("Show Crease")
  expect (gauge(tab, "crease"), gauge(tab, "found")) == ("yellow 9", "1 of 3")
  expect tab.count(css(".gauge")) == 2 and advice(tab).contains("Crease")
}

test "the switch is the same for every dish and tab, and is remembered" {
  set_time_limit(12m)
  tab = open_in_play()
  other = open_kitchen(address: "/?dish=5&seed=0")
  expect has_crease(tab)
  other.click("Show Crease")
  stir(other)
  expect not has_crease(tab) and not has_crease(other) and not tab.is_checked("Show Crease")
  reload(tab)
  expect not has_crease(tab) and not tab.is_checked("Show Crease")
  tab.click("Show Crease")
  order(tab, "Sunflower Hotpot")
  expect gauge(tab, "crease") == "blue 32"
}

test "a switch that the browser won't save still works, and is saved once it will" {
  set_time_limit(12m)
  tab = open_in_play()
  tab.set_storage_full(true)
  tab.click("Show Crease")
  expect not has_crease(tab) and tab.count(css(".notice")) == 1
  tab.set_storage_full(false)
  press_keys(tab, ["right"])
  expect tab.count(css(".notice")) == 0
  reload(tab)
  expect not tab.is_checked("Show Crease")
}

test "the switch leaves a hint, and a paddle that's held, as they are" {
  set_time_limit(12m)
  tab = open_in_play(address: "/?dish=1&seed=0")
  hold_and_wind(tab, "blue", 0, 2)
  wait(1s)
  before = panel_words(tab)
  for is_on in [false, true] {
    tab.press_in("Show Crease", "space")
    wait(1s)
    expect has_crease(tab) == is_on and read_hint(tab) == ("blue", 3)
  }

  expect panel_words(tab) == before
}

test "the sound can be turned off, and stays off" {
  tab = open_tab("/")
  expect tab.attribute("Sound", "aria-pressed") == "true"
  tab.click("Sound")
  tab.reload()
  expect tab.attribute("Sound", "aria-pressed") == "false"
}
