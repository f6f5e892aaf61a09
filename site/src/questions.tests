// Nothing loses a player's moves without asking.
import test_tabs { css }
import ./helpers {
  copy_link, gauge, has_dialog, is_plated, open_in_play, order, panel_words, press_keys, press_undo,
  read_hint, read_menu, reload, serve_another_sunflower, serve_sunflower, stars_won, stir,
  sunflower, visit, wind,
}

with test_tabs

test "Start over takes back the moves but not the star, and Stir afresh is worth three again" {
  set_time_limit(12m)
  tab = open_in_play()
  tab.click("Hint")
  wind(tab, "yellow", -7)
  for button in ["Start over", "Stir afresh"] {
    tab.click(button)
    tab.click("Keep unstirring")
    expect gauge(tab, "found") == "1 of 3"
  }

  tab.click("Start over")
  tab.click("Take back my moves")
  expect (gauge(tab, "found"), gauge(tab, "crease")) == ("0 of 3", "yellow 87")
  expect tab.is_disabled("Undo")
  tab.click("Hint")
  expect read_hint(tab) == ("yellow", -7)
  if each(true, false) {
    // With no moves, it just ends the hint.
    tab.click("Start over")
    expect not has_dialog(tab) and tab.is_enabled("Hint")
    serve_sunflower(tab)
    expect stars_won(tab) == 2
    return
  }

  tab.click("Stir afresh")
  expect not has_dialog(tab)
    and is_plated(tab, "Sunflower Hotpot")
    and read_menu(tab).attempts == []
  stir(tab)
  serve_another_sunflower(tab)
  expect stars_won(tab) == 3
}

test "a link resumes its own scramble, and asks before it replaces another's moves" {
  set_time_limit(12m)
  tab = open_in_play()
  wind(tab, "yellow", -7)
  visit(tab, sunflower)
  expect not has_dialog(tab) and gauge(tab, "found") == "1 of 3" and tab.address() == "/"

  visit(tab, "/?dish=3&seed=2")
  tab.click("Keep unstirring")
  expect gauge(tab, "found") == "1 of 3" and tab.address() == "/"
  expect copy_link(tab) == sunflower

  visit(tab, "/?dish=3&seed=2")
  tab.click("Throw it out")
  expect is_plated(tab, "Sunflower Hotpot")
  reload(tab)
  expect not has_dialog(tab) and is_plated(tab, "Sunflower Hotpot")
  stir(tab)
  wind(tab, "yellow", -6)
  expect gauge(tab, "found") == "1 of 3" and copy_link(tab) == "/?dish=3&seed=2"

  // With no moves to lose, nothing asks. Ordering another dish takes the link away.
  press_undo(tab)
  visit(tab, sunflower)
  expect not has_dialog(tab) and is_plated(tab, "Sunflower Hotpot") and tab.address() == sunflower
  order(tab, "Gravy Boat")
  expect tab.address() == "/"
}

test "no button loses a player's moves until they've agreed to it" {
  set_time_limit(12m)
  tab = open_in_play()
  press_keys(tab, ["right", "down", "left"])
  before = panel_words(tab)
  for button in 1..=tab.count(css("nav button")) {
    tab.click(css("nav button:nth-child({button})"))
    tab.press("escape")
    expect panel_words(tab) == before
  }

  for dish in 1..=13 {
    tab.click("Menu")
    tab.click(css(".dishes button:nth-child({dish})"))
    expect tab.count(css("dialog")) == 0 and tab.is_visible("Stir it up") == (dish != 3)
  }

  order(tab, "Sunflower Hotpot")
  expect panel_words(tab) == before
}

test "pressing Enter too often on Menu doesn't throw a half-solved dish away" {
  set_time_limit(12m)
  tab = open_in_play()
  press_keys(tab, ["right"])
  tab.focus("Menu")
  press_keys(tab, ["enter", "enter", "enter"])
  order(tab, "Sunflower Hotpot")
  expect tab.is_visible("Dish 3 · 3 hidden turns") and not tab.is_disabled("Undo")
}
