import test_tabs { wait }
import ./helpers { hold_and_wind, open_in_play }

with test_tabs

test "a notice goes after eight seconds, but not while a paddle is held" {
  set_time_limit(12m)
  tab = open_in_play()
  tab.click("Copy link")
  wait(7s)
  expect tab.is_visible("Link copied.")
  wait(2s)
  expect not tab.is_visible("Link copied.")

  tab.click("Copy link")
  hold_and_wind(tab, "yellow", 0, 0)
  wait(12s)
  expect tab.is_visible("Link copied.")
  tab.pointer_up()
  wait(2s)
  expect not tab.is_visible("Link copied.")
}
