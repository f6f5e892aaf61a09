// Paddles that are held by a finger.
import test_tabs { BrowserTab, css, wait }
import ./helpers {
  advice, around_hub, gauge, on_canvas, open_in_play, open_kitchen, paddle_of, read_hint, reload,
  stir, sunflower, wind,
}

with test_tabs

test "on a phone the pot fills the width, and a second finger doesn't disturb the first" {
  set_time_limit(12m)
  tab = open_kitchen()
  tab.resize(390, 780)
  stir(tab)
  (pot, hint) = (tab.bounding_box(css("#pot")), tab.bounding_box("Hint"))
  expect (pot.width, pot.height) == (390.0, 390.0)
  expect pot.y + pot.height < hint.y and hint.y + hint.height <= 780.0

  (knob, notches) = read_hint(tab)
  for k in 0..=notches.abs() {
    (x, y) = on_canvas(tab, around_hub(paddle_of(tab, knob), F64(k * notches.sign())))
    if k == 0 { tab.finger_down(css("canvas"), x, y) } else { tab.finger_move(css("canvas"), x, y) }
    tab.finger_down(css("canvas"), 390.0 - x, y, finger: 2)
    tab.finger_up(finger: 2)
  }

  wait(2s)
  expect advice(tab) == "Served! Every speck is home, after 1 move."
}

// Where a place in the pot is in the window, as the page is just now.
fn in_window(tab: BrowserTab, place: (F64, F64)) -> (F64, F64) {
  (canvas, (x, y)) = (tab.bounding_box(css("canvas")), on_canvas(tab, place))
  (canvas.x + x, canvas.y + y)
}

// A finger goes by the window, wherever the page has moved to.
fn touch(tab: BrowserTab, point: (F64, F64), is_down: Bool = true) {
  canvas = tab.bounding_box(css("canvas"))
  (x, y) = (point.0 - canvas.x, point.1 - canvas.y)
  if is_down { tab.finger_move(css("canvas"), x, y) } else { tab.finger_down(css("canvas"), x, y) }
}

// The advice and Streaks after each of several tremors.
fn tremble(tab: BrowserTab, point: (F64, F64)) -> List<(Text, Text)> {
  List.filled_by(4, k => {
    touch(tab, (point.0, point.1 + (if k % 2 == 0 { 0.5 } else { 0.0 })))
    wait(500ms)
    (advice(tab), gauge(tab, "streaks"))
  })
}

test "in a narrow window, a paddle that's held where its hint ends stays there, as does the pot" {
  set_time_limit(12m)
  tab = open_kitchen(address: "/?dish=5&seed=0", size: (320, each(480, 520, 568)), has_touch: true)
  stir(tab)
  wind(tab, "yellow", -5)
  wind(tab, "blue", 5)
  tab.tap("Hint")
  expect read_hint(tab) == ("pink", 3)

  pot = tab.bounding_box(css("#pot"))
  path = List.filled_by(4, k => in_window(tab, around_hub(paddle_of(tab, "pink"), F64(k))))
  for k, point in path { touch(tab, point, is_down: k > 0) }
  wait(1s)
  still = (advice(tab), gauge(tab, "streaks"))
  expect still.0.starts_with("Streaks can lead") and tremble(tab, path[3]) == List.filled(4, still)
  expect tab.bounding_box(css("#pot")) == pot
  tab.finger_up()
  wait(1s)
  expect gauge(tab, "found") == "3 of 4"
}

test "a held paddle isn't wound by the page moving under the hand, in any layout or for any reason" {
  set_time_limit(20m)
  tab = open_in_play(address: "/?dish=5&seed=0")
  unwound = gauge(tab, "streaks")
  for (width, height) in [(320, 320), (320, 520), (320, 620), (375, 780), (640, 320), (900, 600)] {
    tab.resize(width, height)
    tab.scroll_by(css("#streaks"), 0, -1000)

    // Just beside the hub, a few pixels up or down are a whole notch.
    point = in_window(tab, around_hub(paddle_of(tab, "yellow"), 3, distance: 100))
    touch(tab, point, is_down: false)
    for cause in ["a notice comes", "it goes", "the window grows"] {
      if cause == "the window grows" {
        tab.resize(width, height + 40)
      } else {
        // This changes the tip too, and may scroll the page.
        tab.set_storage_full(cause == "a notice comes")
        tab.press_in("Show Crease", "space")
        expect tab.count(css(".notice")) == (if cause == "a notice comes" { 1 } else { 0 })
      }

      readings = tremble(tab, point).map(reading => reading.1)
      expect (width, height, cause, readings) == (width, height, cause, List.filled(4, unwound))
    }

    // The press did take hold of the paddle, since it chose it.
    tab.finger_up()
    wait(500ms)
    expect gauge(tab, "crease").starts_with("yellow") and tab.is_disabled("Undo")
    tab.press("down")
  }
}

test "a touch that's cancelled lets go of its paddle" {
  set_time_limit(12m)
  tab = open_kitchen(address: sunflower, has_touch: true)
  stir(tab)
  yellow = paddle_of(tab, "yellow")
  for k in 0..=7 {
    touch(tab, in_window(tab, around_hub(yellow, F64(-k))), is_down: k > 0)
  }

  wait(2s)
  expect gauge(tab, "found") == "0 of 3"
  tab.cancel_touch()
  wait(1s)
  expect gauge(tab, "found") == "1 of 3"
  reload(tab)
  expect gauge(tab, "found") == "1 of 3"
}
