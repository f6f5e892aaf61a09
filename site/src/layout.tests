// Where style.css puts things, in windows of every shape.
import test_tabs { BoundingBox, BrowserTab, css, wait }
import ./helpers {
  advice, follow_hint, hue_at, look, open_in_play, open_kitchen, order, pot_span, press_keys,
  serve_sunflower, stir, sunflower, visit,
}

with test_tabs

// In pixels. The pot is 2200 units across its rim.
fn pot_width(tab: BrowserTab) -> F64 {
  box = tab.bounding_box(css("#pot"))
  min(box.width, box.height) * 2200.0 / pot_span
}

const all_words = "main > header > *, main > footer > p, .readout > span, main label"

// The bare table is dark everywhere, and the cloth's checks are red or pale.
fn expect_no_words_on_cloth(tab: BrowserTab, width: Int, height: Int) {
  // The table is only painted as the window changes, so drawing has to be on by then.
  tab.set_gpu_drawing(true)
  tab.resize(width, height)
  look(tab)
  expect [hue_at(tab, -1080, 0), hue_at(tab, 0, 1080)] == [:teal, :teal]
  expect List.filled_by(8, k => hue_at(tab, 860.0 + F64(k) * 35.0, 1040)).has(:red)

  canvas = tab.bounding_box(css("canvas"))
  for box in tab.bounding_boxes(css(all_words)).filter(box => box.overlaps(canvas)) {
    for k in 0..8 {
      (x, y) = (box.x + box.width * F64(k) / 8.0, box.y + box.height * F64(k % 2) * 0.9)
      expect tab.color_at(css("canvas"), x - canvas.x, y - canvas.y).r < 100
    }
  }
}

test "in a short window the pot is large enough to play, and the words are clear of the cloth" {
  set_time_limit(12m)
  tab = open_in_play()
  (width, height, least) = each((400, 400, 280.0), (375, 553, 263.0))
  expect_no_words_on_cloth(tab, width, height)
  expect pot_width(tab) >= least

  press_keys(tab, ["right"])
  tab.click("Undo")
  tab.click("Hint")
  expect tab.is_disabled("Undo") and tab.is_disabled("Hint")
  tab.click("Menu")
  expect tab.is_visible("Gravy Boat")
}

const window_sides: List<Int> = [320, 375, 400, 480, 481, 553, 568, 640, 700, 900, 1600, 1650]

test "in any window, the pot spans 70% of the shorter side, and nothing is covered or out of reach" {
  set_time_limit(25m)
  tab = open_kitchen()
  phase = each("plated", "playing", "served", "served by eye")
  is_refusing = phase == "playing" and each(false, true)
  tab.set_storage_full(is_refusing)
  if phase == "playing" { order(tab, "What the Cat Left") }
  if phase == "served by eye" {
    tab.click("Show Crease")
    visit(tab, sunflower)
  }

  if phase != "plated" { stir(tab) }
  if phase == "playing" { press_keys(tab, ["up", "up", "up"]) }
  if phase == "served" { follow_hint(tab) }
  if phase == "served by eye" { serve_sunflower(tab) }
  expect tab.is_visible(css(".eye")) == (phase == "served by eye")
  expect tab.is_visible("Copy link") and tab.is_visible("Stir afresh") == (phase == "playing")
  expect tab.count(css(".notice")) == (if is_refusing { 1 } else { 0 })
  for width in window_sides {
    for height in window_sides {
      tab.resize(width, height)
      expect (width, height, layout_fault(tab, F64(width), F64(height))) == (width, height, none)
    }
  }
}

fn layout_fault(tab: BrowserTab, width: F64, height: F64) -> Text? {
  if pot_width(tab) < 0.7 * min(width, height) { return "the pot is too small" }
  if tab.overflows_horizontally(css("html, .readout > span, .buttons > *, .stars")) {
    return "something is too wide"
  }

  (pot, plate) = (tab.bounding_box(css("#pot")), tab.bounding_box(css("#plate")))
  if min(plate.width, plate.height) < 50.0 { return "the side plate is too small" }

  page = tab.bounding_box(css("main"))
  boxes = tab.bounding_boxes(css("{all_words}, main button, footer > .stars, #plate"))
  if not (boxes + [pot]).all(box => is_within(box, page)) { return "something is off the page" }
  for k, box in boxes {
    if boxes[..k].any(other => other.overlaps(box)) { return "something is covered" }
    (x, y) = (pot.x + pot.width / 2.0, pot.y + pot.height / 2.0)
    (across, down) = (box.x + box.width / 2.0 - x, box.y + box.height / 2.0 - y)
    if across.hypot(down) < pot_width(tab) / 2.0 { return "something lies on the pot" }
  }

  none
}

fn is_within(box: BoundingBox, outer: BoundingBox) -> Bool {
  outer.x <= box.x <= outer.x + outer.width - box.width
    and outer.y <= box.y <= outer.y + outer.height - box.height
}

test "the pot stays put as the buttons of play appear" {
  set_time_limit(12m)
  tab = open_kitchen(address: "/?dish=6&seed=0")
  windows = [(375, 553), (375, 667), (390, 780), (568, 320), (900, 600)]
  plated = windows.map(((width, height)) => pot_in(tab, width, height))
  stir(tab)
  expect windows.map(((width, height)) => pot_in(tab, width, height)) == plated
}

// If it moved, it would take a knob from under the hand.
test "the pot stays put as Crease is switched off, though the tip changes" {
  set_time_limit(12m)
  tab = open_in_play(address: "/?dish={each(3, 5)}&seed=0")
  windows = [(320, 320), (320, 620), (375, 553), (375, 667), (390, 780), (568, 320), (900, 600)]
  with_crease = windows.map(((width, height)) => pot_in(tab, width, height))
  tab.click("Show Crease")
  expect windows.map(((width, height)) => pot_in(tab, width, height)) == with_crease
}

test "in any window, the pot stays put as a hint takes the place of the longest tip" {
  set_time_limit(12m)
  tab = open_in_play(address: "/?dish=6&seed=0")
  windows = window_sides.flat_map(width => [320, 480, 520, 568, 700].map(height => (width, height)))
  with_tip = windows.map(((width, height)) => pot_in(tab, width, height))
  tab.click("Hint")
  for k, (width, height) in windows {
    expect (width, height, pot_in(tab, width, height)) == (width, height, with_tip[k])
  }
}

fn pot_in(tab: BrowserTab, width: Int, height: Int) -> BoundingBox {
  tab.resize(width, height)
  tab.bounding_box(css("#pot"))
}

test "in windows of every shape, the words are clear of the cloth" {
  set_time_limit(20m)
  tab = open_in_play()
  for (width, height) in [(320, 320), (480, 320), (568, 320), (640, 481), (320, 620)] {
    expect_no_words_on_cloth(tab, width, height)
  }
}

test "in the smallest window, scrolling reaches every word, and the paddles scroll with the pot" {
  set_time_limit(12m)
  tab = open_kitchen()
  tab.resize(320, 320)
  window = BoundingBox { x: 0, y: 0, width: 320, height: 320 }
  for dialog in ["Help", "Menu"] {
    tab.click(dialog)
    wait(1s)
    expect tab.bounding_boxes(css("dialog, dialog h2")).all(box => is_within(box, window))
    expect not tab.overflows_horizontally(css("dialog"))
    tab.click("Close")
  }

  stir(tab)
  press_keys(tab, ["down", "down"])
  expect is_within(tab.bounding_box(css("#pot")), window)
  expect is_within(tab.bounding_box(css("#crease")), window)
  tab.scroll_by(css("#crease"), 0, 1000)
  wait(1s)
  expect tab.bounding_boxes(css("{all_words}, .buttons button")).all(box => is_within(box, window))
  follow_hint(tab)
  expect advice(tab) == "Served! Every speck is home, after 1 move."
}
