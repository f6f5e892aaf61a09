import test_tabs { BoundingBox, BrowserTab, becomes_true, css, open_tab, wait }
import ./helpers {
  advice, around_hub, brightness_at, drag, follow_hint, gauge, hold_and_wind, hue_at,
  hue_on_side_plate, hues_around, look, on_canvas, open_in_play, open_kitchen, order, paddle_of,
  panel_words, point, pot_span, press_keys, read_hint, reload, serve_sunflower, stir, sunflower,
  visit, wind,
}
import ./rules/paddles { Paddle }
import ./rules/stirrers { Stirrer }

with test_tabs

test "the first screen shows the dish in its pot, and again on a side plate" {
  set_time_limit(12m)
  tab = open_kitchen()
  look(tab)
  expect [hue_at(tab, -415, -320), hue_at(tab, 150, -930), hue_at(tab, 0, -120)]
    == [:orange, :green, :green]
  expect List.filled_by(10, k => hue_at(tab, F64(k) * 37.0, 600)).count(hue => hue == :white) >= 5
  expect [hue_at(tab, 0, -600), hue_at(tab, 0, 1080)] == [:brown, :teal]
  expect [hue_on_side_plate(tab, -415, -320), hue_on_side_plate(tab, 0, -120)] == [:orange, :green]

  // The cloth is at the lower right, and the bare table at the upper left.
  expect List.filled_by(8, k => hue_at(tab, 860.0 + F64(k) * 35.0, 1040)).has(:red)
  expect hue_at(tab, -1000, -1000) == :brown
}

test "a browser with no GPU is told so" {
  expect open_tab("/").is_visible("This page needs a browser with WebGPU.")
}

test "touching the pot puts the lid on, and stirs it into streaks of all three ingredients" {
  set_time_limit(12m)
  tab = open_kitchen()
  look(tab)
  before = hues_around(tab, 0, 0, 560)
  clear_air = brightness_around_pot(tab)
  point(tab, (0, 0))
  tab.pointer_down()
  tab.pointer_up()
  wait(1900ms)
  look(tab)
  expect hues_around(tab, 200, 200, 100).count(hue => hue == :teal) >= 12
    and hue_at(tab, 0, 600) == :teal
  steamy_air = brightness_around_pot(tab)
  expect List.filled_by(16, k => steamy_air[k] - clear_air[k]).any(gain => gain > 80)

  wait(2s)
  look(tab)
  after = hues_around(tab, 0, 0, 560)
  expect after.has(:orange) and after.has(:green) and after.has(:white)
  expect List.filled_by(24, k => before[k] != after[k]).count(has_changed => has_changed) >= 6

  // Each paddle's knob points up, and there are studs around its rim.
  expect [hue_at(tab, -330, -170), hue_at(tab, 346, -170)] == [:blue, :pink]
  expect hue_at(tab, -338, 660) == :blue
}

fn brightness_around_pot(tab: BrowserTab) -> List<Int> {
  List.filled_by(16, k => {
    angle = F64(k * -12).to_radians()
    brightness_at(tab, 1120.0 * angle.cos(), 1120.0 * angle.sin())
  })
}

test "each of seven rims is an unbroken line in its knob's color, with dark edges" {
  set_time_limit(12m)
  tab = open_kitchen()
  order(tab, "What the Cat Left")
  stir(tab)

  // With fewer pixels, smoothing would leave none of them in a thin line's own color.
  tab.resize(700, 480, pixel_ratio: 2)
  look(tab)
  colors = [0x38a8ff, 0xff5fb0, 0xffe14a, 0xa070ff, 0x30e8d0, 0xff3838, 0xc4d0e0]
  for k, paddle in Stirrer.seven.paddles() {
    // These are between the studs.
    places = List.filled_by(
      24,
      step => around_hub(paddle, F64(step) / 2.0 + 0.25, distance: F64(paddle.radius)),
    )
    clear = places.filter(place => is_clear_of_others(paddle, place))
    expect clear.size >= 6
    expect clear.filter(place => not shows_rim(tab, paddle, place, colors[k])) == []
  }
}

// Whether no other paddle's rim or crank lies over a place.
fn is_clear_of_others(paddle: Paddle, place: (F64, F64)) -> Bool {
  Stirrer.seven.paddles().filter(other => other != paddle).all(other => {
    (x, y) = (place.0 - F64(other.hub.x), place.1 - F64(other.hub.y))
    (x.hypot(y) - F64(other.radius)).abs() > 25.0 and x.hypot(y - y.clamp(-175.0, 0.0)) > 115.0
  })
}

fn shows_rim(tab: BrowserTab, paddle: Paddle, place: (F64, F64), rgb: Int) -> Bool {
  (x, y) = on_canvas(tab, place)
  outward = (place.1 - F64(paddle.hub.y)).atan2(place.0 - F64(paddle.hub.x))
  steps = List.filled_by(9, k => F64(k - 4) / 2.0)
  across = steps.map(
    step => tab.color_at(css("canvas"), x + step * outward.cos(), y + step * outward.sin())
  )
  (r, g, b) = (rgb >> 16, (rgb >> 8) & 255, rgb & 255)
  across.any(color => (color.r - r).abs() + (color.g - g).abs() + (color.b - b).abs() < 70)
    and across.any(color => color.r + color.g + color.b < 200)
}

test "the first two dishes can be played through, with the gauges, Undo and hints" {
  set_time_limit(12m)
  tab = open_kitchen()
  expect tab.is_visible("Nothing Touching") and tab.is_visible("Dish 1 · 1 hidden turn")
  stir(tab)
  follow_hint(tab)
  expect advice(tab) == "Served! Every speck is home, after 1 move."

  tab.click("Next dish")
  expect tab.is_visible("Dinner With a Grin") and tab.is_visible("Dish 2 · 2 hidden turns")
  stir(tab)
  streaks = tab.texts(css("#streaks"))
  expect tab.is_visible("0 of 2") and tab.is_disabled("Undo")
  drag(tab, "blue", 2)
  expect tab.texts(css("#streaks")) != streaks
  tab.click("Undo")
  wait(1s)
  expect tab.texts(css("#streaks")) == streaks

  tab.click("Hint")
  follow_hint(tab)
  expect tab.is_visible("1 of 2") and tab.count(css(".pips .found")) == 1
  tab.click("Hint")
  follow_hint(tab)
  expect advice(tab) == "Served! Every speck is home, after 2 moves."
  expect tab.count(css("footer .won")) == 1

  tab.click("Replay")
  expect advice(tab) == "Here's what happened under the lid, and how it comes undone."
}

test "a hint marks where the knob should stop, and there the dish sparkles and turns crisp" {
  set_time_limit(12m)
  tab = open_kitchen()
  stir(tab)
  look(tab)
  (knob, notches) = read_hint(tab)
  paddle = paddle_of(tab, knob)
  (middle, edge) =
    (around_hub(paddle, F64(notches)), around_hub(paddle, F64(notches), distance: 209))
  expect brightness_at(tab, middle.0, middle.1) < 240 and brightness_at(tab, edge.0, edge.1) > 600

  // Two notches round, the knob has come with the pointer.
  hold_and_wind(tab, knob, 0, 2 * notches.sign())
  wait(1s)
  look(tab)
  (x, y) = around_hub(paddle, F64(2 * notches.sign()))
  expect hue_at(tab, x + 8.0, y + 8.0).name == knob

  // The paddle's rim touches the pot's, so some sparkles fly over the dark enamel.
  expect sparkles_on_rim(tab, knob) == 0
  tab.pointer_up()
  hold_and_wind(tab, knob, 2 * notches.sign(), notches)
  expect becomes_true(2s, () => tab.is_visible("Next dish"))
  wait(200ms)
  look(tab)
  expect sparkles_on_rim(tab, knob) > 0

  wait(1s)
  look(tab)
  expect [hue_at(tab, -415, -320), hue_at(tab, 0, -120), hue_at(tab, 0, -600)]
    == [:orange, :green, :brown]
}

fn sparkles_on_rim(tab: BrowserTab, knob: Str) -> Int {
  (paddle, first) = (paddle_of(tab, knob), if knob == "blue" { 8.4 } else { 2.4 })
  places = List.filled_by(24, k => around_hub(paddle, first + F64(k) * 0.05, distance: 738))
  places.count(((x, y)) => brightness_at(tab, x, y) > 560)
}

test "stars are saved, and the menu lists them and cooks any dish" {
  set_time_limit(12m)
  tab = open_kitchen()
  stir(tab)
  follow_hint(tab)
  expect tab.count(css("footer .won")) == 3
  tab.reload()
  tab.set_gpu_drawing(false)
  expect tab.texts(css("h2")) == ["Dinner With a Grin"]

  tab.click("Menu")
  expect tab.count(css(".dishes button")) == 13 and tab.count(css(".dishes .won")) == 3
  expect tab.count(css(".dishes button:first-child .won")) == 3
  expect tab.texts(css(".dishes small"))[11] == "7 paddles, 10 turns"
  tab.click("Close")
  order(tab, "Gravy Boat")
  expect tab.is_visible("Dish 7 · 5 hidden turns")

  // The boat's hull is of carrots, and the sea of peas.
  look(tab)
  expect [hue_at(tab, 0, 420), hue_on_side_plate(tab, 0, 420)] == [:orange, :orange]
  expect hues_around(tab, 0, 830, 40).has(:green)
}

test "a dish can be played with the keys that the help lists" {
  set_time_limit(12m)
  tab = open_kitchen()
  tab.press("enter")
  wait(4s)
  (knob, notches) = read_hint(tab)
  expect read_crease(tab).0 == knob
  for _ in 0..notches.abs() {
    tab.press(if notches > 0 { "right" } else { "left" })
  }

  wait(2s)
  expect tab.is_focused("Next dish")

  tab.click("Help")
  expect tab.is_visible("How to unstir") and tab.is_visible("Wind counterclockwise")
  expect tab.has_text(css("dialog"), "Show Crease") and tab.has_text(css("dialog"), "served by eye")
}

test "H takes a hint, and Z takes back one move at a time" {
  set_time_limit(12m)
  tab = open_in_play()
  streaks = tab.texts(css("#streaks"))
  tab.press("h")
  hint = read_hint(tab)

  // The hint has chosen its paddle, so this winds that one the wrong way, and then another.
  wrong_way = if hint.1 > 0 { "left" } else { "right" }
  press_keys(tab, [wrong_way, wrong_way, "down", "right"])
  expect read_hint(tab).0 != hint.0
  press_keys(tab, ["z"])
  expect read_hint(tab) == (hint.0, hint.1 + 2 * hint.1.sign()) and not tab.is_disabled("Undo")
  press_keys(tab, ["z"])
  expect read_hint(tab) == hint and tab.is_disabled("Undo")

  // With no moves left, Z doesn't go on to undo a hidden turn.
  press_keys(tab, ["z"])
  expect read_hint(tab) == hint and tab.texts(css("#streaks")) == streaks
}

test "Crease names the chosen paddle and dips at its right notch, and Found follows Undo" {
  set_time_limit(12m)
  tab = open_in_play()
  for knob in ["blue", "pink", "yellow"] {
    expect read_crease(tab).0 == knob
    tab.press("down")
  }

  tab.press("h")
  (knob, notches) = read_hint(tab)
  way = if notches > 0 { "right" } else { "left" }
  var readings: List<(Text, Int)> = [read_crease(tab)]
  for _ in 0..notches.abs() + 2 {
    press_keys(tab, [way])
    readings.push(read_crease(tab))
  }

  lowest = readings[notches.abs()]
  expect lowest.0 == knob and readings.count(((_, crease)) => crease <= lowest.1) == 1
  expect tab.is_visible("0 of 3")
  press_keys(tab, ["down", "z"])
  expect read_crease(tab) == lowest and tab.is_visible("1 of 3")
  press_keys(tab, ["z"])
  expect read_crease(tab) == readings[0] and tab.is_visible("0 of 3") and tab.is_disabled("Undo")
}

// The paddle and the number, which the bar has to agree with.
fn read_crease(tab: BrowserTab) -> (Text, Int) {
  words = tab.texts(css("#crease > :last-child")).join("")
  (knob, number) = words.cut(' ')
  crease = number?.to_int() else panic("no number")
  expect tab.attribute(css("#crease .gauge div"), "style") == "width: {crease}%;"
  (knob, crease)
}

test "the up and down arrows go opposite ways round the paddles" {
  set_time_limit(12m)
  tab = open_in_play()
  tab.press("h")
  knobs: List<Text> = ["blue", "pink", "yellow"]
  first = knobs.find(read_hint(tab).0) else panic("no such knob")
  for (key, places) in [("up", 2), ("up", 1), ("up", 0), ("down", 1), ("down", 2), ("down", 0)] {
    // After a slip, the hint names the paddle that was wound.
    press_keys(tab, [key, "right"])
    expect read_hint(tab).0 == knobs[(first + places) % 3]
    press_keys(tab, ["left"])
  }
}

test "keys don't play the dish from behind a dialog" {
  set_time_limit(12m)
  tab = open_in_play()
  for dialog in ["Help", "Menu"] {
    tab.click(dialog)
    press_keys(tab, ["h", "right"])
    tab.click("Close")
    expect not tab.is_disabled("Hint") and tab.is_disabled("Undo")
  }

  press_keys(tab, ["h", "right"])
  expect tab.is_disabled("Hint") and not tab.is_disabled("Undo")
}

test "pressing Enter too often on Menu doesn't throw a half-solved dish away" {
  set_time_limit(12m)
  tab = open_in_play()
  press_keys(tab, ["right"])
  tab.focus("Menu")
  press_keys(tab, ["enter", "enter", "enter"])
  order(tab, "Sunflower Hotpot")
  expect tab.is_visible("Dish 3 · 3 hidden turns") and not tab.is_disabled("Undo")
}

test "no button loses a player's moves until they've agreed to it" {
  set_time_limit(12m)
  tab = open_in_play()
  press_keys(tab, ["right", "down", "left"])
  before = panel_words(tab)
  for button in 1..=tab.count(css("nav button")) {
    tab.click(css("nav button:nth-child({button})"))
    tab.press("escape")
    expect panel_words(tab) == before
  }

  for dish in 1..=13 {
    tab.click("Menu")
    tab.click(css(".dishes button:nth-child({dish})"))
    expect tab.count(css("dialog")) == 0 and tab.is_visible("Stir it up") == (dish != 3)
  }

  order(tab, "Sunflower Hotpot")
  expect panel_words(tab) == before
}

test "the sound can be turned off, and stays off" {
  tab = open_tab("/")
  expect tab.attribute("Sound", "aria-pressed") == "true"
  tab.click("Sound")
  tab.reload()
  expect tab.attribute("Sound", "aria-pressed") == "false"
}

test "a half-wound dish outlasts the loss of the GPU" {
  set_time_limit(12m)
  tab = open_kitchen()
  stir(tab)
  (knob, notches) = read_hint(tab)
  drag(tab, knob, notches.sign())
  tab.lose_gpu()
  wait(10s)
  look(tab)
  expect read_hint(tab) == (knob, notches - notches.sign())
  expect hue_at(tab, 0, 820) == :white
    or hue_at(tab, 20, 840) == :white
    or hue_at(tab, -30, 800) == :white
}

test "on a phone the pot fills the width, and a second finger doesn't disturb the first" {
  set_time_limit(12m)
  tab = open_kitchen()
  tab.resize(390, 780)
  stir(tab)
  (pot, hint) = (tab.bounding_box(css("#pot")), tab.bounding_box("Hint"))
  expect (pot.width, pot.height) == (390.0, 390.0)
  expect pot.y + pot.height < hint.y and hint.y + hint.height <= 780.0

  (knob, notches) = read_hint(tab)
  for k in 0..=notches.abs() {
    (x, y) = on_canvas(tab, around_hub(paddle_of(tab, knob), F64(k * notches.sign())))
    if k == 0 { tab.finger_down(css("canvas"), x, y) } else { tab.finger_move(css("canvas"), x, y) }
    tab.finger_down(css("canvas"), 390.0 - x, y, finger: 2)
    tab.finger_up(finger: 2)
  }

  wait(2s)
  expect advice(tab) == "Served! Every speck is home, after 1 move."
}

// In pixels. The pot is 2200 units across its rim.
fn pot_width(tab: BrowserTab) -> F64 {
  box = tab.bounding_box(css("#pot"))
  min(box.width, box.height) * 2200.0 / pot_span
}

const all_words = "main > header > *, main > footer > p, .readout > span, main label"

// The bare table is dark everywhere, and the cloth's checks are red or pale.
fn expect_no_words_on_cloth(tab: BrowserTab, width: Int, height: Int) {
  // The table is only painted as the window changes, so drawing has to be on by then.
  tab.set_gpu_drawing(true)
  tab.resize(width, height)
  look(tab)
  expect [hue_at(tab, -1080, 0), hue_at(tab, 0, 1080)] == [:teal, :teal]
  expect List.filled_by(8, k => hue_at(tab, 860.0 + F64(k) * 35.0, 1040)).has(:red)

  canvas = tab.bounding_box(css("canvas"))
  for box in tab.bounding_boxes(css(all_words)).filter(box => box.overlaps(canvas)) {
    for k in 0..8 {
      (x, y) = (box.x + box.width * F64(k) / 8.0, box.y + box.height * F64(k % 2) * 0.9)
      expect tab.color_at(css("canvas"), x - canvas.x, y - canvas.y).r < 100
    }
  }
}

test "in a short window the pot is large enough to play, and the words are clear of the cloth" {
  set_time_limit(12m)
  tab = open_in_play()
  (width, height, least) = each((400, 400, 280.0), (375, 553, 263.0))
  expect_no_words_on_cloth(tab, width, height)
  expect pot_width(tab) >= least

  press_keys(tab, ["right"])
  tab.click("Undo")
  tab.click("Hint")
  expect tab.is_disabled("Undo") and tab.is_disabled("Hint")
  tab.click("Menu")
  expect tab.is_visible("Gravy Boat")
}

const window_sides: List<Int> = [320, 375, 400, 480, 481, 553, 568, 640, 700, 900, 1600, 1650]

test "in any window, the pot spans 70% of the shorter side, and nothing is covered or out of reach" {
  set_time_limit(25m)
  tab = open_kitchen()
  phase = each("plated", "playing", "served", "served by eye")
  is_refusing = phase == "playing" and each(false, true)
  tab.set_storage_full(is_refusing)
  if phase == "playing" { order(tab, "What the Cat Left") }
  if phase == "served by eye" {
    tab.click("Show Crease")
    visit(tab, sunflower)
  }

  if phase != "plated" { stir(tab) }
  if phase == "playing" { press_keys(tab, ["up", "up", "up"]) }
  if phase == "served" { follow_hint(tab) }
  if phase == "served by eye" { serve_sunflower(tab) }
  expect tab.is_visible(css(".eye")) == (phase == "served by eye")
  expect tab.is_visible("Copy link") and tab.is_visible("Stir afresh") == (phase == "playing")
  expect tab.count(css(".notice")) == (if is_refusing { 1 } else { 0 })
  for width in window_sides {
    for height in window_sides {
      tab.resize(width, height)
      expect (width, height, layout_fault(tab, F64(width), F64(height))) == (width, height, none)
    }
  }
}

fn layout_fault(tab: BrowserTab, width: F64, height: F64) -> Text? {
  if pot_width(tab) < 0.7 * min(width, height) { return "the pot is too small" }
  if tab.overflows_horizontally(css("html, .readout > span, .buttons > *, .stars")) {
    return "something is too wide"
  }

  (pot, plate) = (tab.bounding_box(css("#pot")), tab.bounding_box(css("#plate")))
  if min(plate.width, plate.height) < 50.0 { return "the side plate is too small" }

  page = tab.bounding_box(css("main"))
  boxes = tab.bounding_boxes(css("{all_words}, main button, footer > .stars, #plate"))
  if not (boxes + [pot]).all(box => is_within(box, page)) { return "something is off the page" }
  for k, box in boxes {
    if boxes[..k].any(other => other.overlaps(box)) { return "something is covered" }
    (x, y) = (pot.x + pot.width / 2.0, pot.y + pot.height / 2.0)
    (across, down) = (box.x + box.width / 2.0 - x, box.y + box.height / 2.0 - y)
    if across.hypot(down) < pot_width(tab) / 2.0 { return "something lies on the pot" }
  }

  none
}

fn is_within(box: BoundingBox, outer: BoundingBox) -> Bool {
  outer.x <= box.x <= outer.x + outer.width - box.width
    and outer.y <= box.y <= outer.y + outer.height - box.height
}

test "the pot stays put as the buttons of play appear" {
  set_time_limit(12m)
  tab = open_kitchen(address: "/?dish=6&seed=0")
  windows = [(375, 553), (375, 667), (390, 780), (568, 320), (900, 600)]
  plated = windows.map(((width, height)) => pot_in(tab, width, height))
  stir(tab)
  expect windows.map(((width, height)) => pot_in(tab, width, height)) == plated
}

// If it moved, it would take a knob from under the hand.
test "the pot stays put as Crease is switched off, though the tip changes" {
  set_time_limit(12m)
  tab = open_in_play(address: "/?dish={each(3, 5)}&seed=0")
  windows = [(320, 320), (320, 620), (375, 553), (375, 667), (390, 780), (568, 320), (900, 600)]
  with_crease = windows.map(((width, height)) => pot_in(tab, width, height))
  tab.click("Show Crease")
  expect windows.map(((width, height)) => pot_in(tab, width, height)) == with_crease
}

fn pot_in(tab: BrowserTab, width: Int, height: Int) -> BoundingBox {
  tab.resize(width, height)
  tab.bounding_box(css("#pot"))
}

test "in windows of every shape, the words are clear of the cloth" {
  set_time_limit(20m)
  tab = open_in_play()
  for (width, height) in [(320, 320), (480, 320), (568, 320), (640, 481), (320, 620)] {
    expect_no_words_on_cloth(tab, width, height)
  }
}

test "in the smallest window, scrolling reaches every word, and the paddles scroll with the pot" {
  set_time_limit(12m)
  tab = open_kitchen()
  tab.resize(320, 320)
  window = BoundingBox { x: 0, y: 0, width: 320, height: 320 }
  for dialog in ["Help", "Menu"] {
    tab.click(dialog)
    wait(1s)
    expect tab.bounding_boxes(css("dialog, dialog h2")).all(box => is_within(box, window))
    expect not tab.overflows_horizontally(css("dialog"))
    tab.click("Close")
  }

  stir(tab)
  press_keys(tab, ["down", "down"])
  expect is_within(tab.bounding_box(css("#pot")), window)
  expect is_within(tab.bounding_box(css("#crease")), window)
  tab.scroll_by(css("#crease"), 0, 1000)
  wait(1s)
  expect tab.bounding_boxes(css("{all_words}, .buttons button")).all(box => is_within(box, window))
  follow_hint(tab)
  expect advice(tab) == "Served! Every speck is home, after 1 move."
}

// Where a place in the pot is in the window, as the page is just now.
fn in_window(tab: BrowserTab, place: (F64, F64)) -> (F64, F64) {
  (canvas, (x, y)) = (tab.bounding_box(css("canvas")), on_canvas(tab, place))
  (canvas.x + x, canvas.y + y)
}

// A finger goes by the window, wherever the page has moved to.
fn touch(tab: BrowserTab, point: (F64, F64), is_down: Bool = true) {
  canvas = tab.bounding_box(css("canvas"))
  (x, y) = (point.0 - canvas.x, point.1 - canvas.y)
  if is_down { tab.finger_move(css("canvas"), x, y) } else { tab.finger_down(css("canvas"), x, y) }
}

// The advice and Streaks after each of several tremors.
fn tremble(tab: BrowserTab, point: (F64, F64)) -> List<(Text, Text)> {
  List.filled_by(4, k => {
    touch(tab, (point.0, point.1 + (if k % 2 == 0 { 0.5 } else { 0.0 })))
    wait(500ms)
    (advice(tab), gauge(tab, "streaks"))
  })
}

test "in a narrow window, a paddle that's held where its hint ends stays there, as does the pot" {
  set_time_limit(12m)
  tab = open_kitchen(address: "/?dish=5&seed=0", size: (320, each(480, 520, 568)), has_touch: true)
  stir(tab)
  wind(tab, "yellow", -5)
  wind(tab, "blue", 5)
  tab.tap("Hint")
  expect read_hint(tab) == ("pink", 3)

  pot = tab.bounding_box(css("#pot"))
  path = List.filled_by(4, k => in_window(tab, around_hub(paddle_of(tab, "pink"), F64(k))))
  for k, point in path { touch(tab, point, is_down: k > 0) }
  wait(1s)
  still = (advice(tab), gauge(tab, "streaks"))
  expect still.0.starts_with("Streaks can lead") and tremble(tab, path[3]) == List.filled(4, still)
  expect tab.bounding_box(css("#pot")) == pot
  tab.finger_up()
  wait(1s)
  expect gauge(tab, "found") == "3 of 4"
}

test "a held paddle isn't wound by the page moving under the hand, in any layout or for any reason" {
  set_time_limit(20m)
  tab = open_in_play(address: "/?dish=5&seed=0")
  unwound = gauge(tab, "streaks")
  for (width, height) in [(320, 320), (320, 520), (320, 620), (375, 780), (640, 320), (900, 600)] {
    tab.resize(width, height)
    tab.scroll_by(css("#streaks"), 0, -1000)

    // Just beside the hub, a few pixels up or down are a whole notch.
    point = in_window(tab, around_hub(paddle_of(tab, "yellow"), 3, distance: 100))
    touch(tab, point, is_down: false)
    for cause in ["a notice comes", "it goes", "the window grows"] {
      if cause == "the window grows" {
        tab.resize(width, height + 40)
      } else {
        // This changes the tip too, and may scroll the page.
        tab.set_storage_full(cause == "a notice comes")
        tab.press_in("Show Crease", "space")
        expect tab.count(css(".notice")) == (if cause == "a notice comes" { 1 } else { 0 })
      }

      readings = tremble(tab, point).map(reading => reading.1)
      expect (width, height, cause, readings) == (width, height, cause, List.filled(4, unwound))
    }

    // The press did take hold of the paddle, since it chose it.
    tab.finger_up()
    wait(500ms)
    expect gauge(tab, "crease").starts_with("yellow") and tab.is_disabled("Undo")
    tab.press("down")
  }
}

test "in any window, the pot stays put as a hint takes the place of the longest tip" {
  set_time_limit(12m)
  tab = open_in_play(address: "/?dish=6&seed=0")
  windows = window_sides.flat_map(width => [320, 480, 520, 568, 700].map(height => (width, height)))
  with_tip = windows.map(((width, height)) => pot_in(tab, width, height))
  tab.click("Hint")
  for k, (width, height) in windows {
    expect (width, height, pot_in(tab, width, height)) == (width, height, with_tip[k])
  }
}

test "a touch that's cancelled lets go of its paddle" {
  set_time_limit(12m)
  tab = open_kitchen(address: sunflower, has_touch: true)
  stir(tab)
  yellow = paddle_of(tab, "yellow")
  for k in 0..=7 {
    touch(tab, in_window(tab, around_hub(yellow, F64(-k))), is_down: k > 0)
  }

  wait(2s)
  expect gauge(tab, "found") == "0 of 3"
  tab.cancel_touch()
  wait(1s)
  expect gauge(tab, "found") == "1 of 3"
  reload(tab)
  expect gauge(tab, "found") == "1 of 3"
}

test "a notice goes after eight seconds, but not while a paddle is held" {
  set_time_limit(12m)
  tab = open_in_play()
  tab.click("Copy link")
  wait(7s)
  expect tab.is_visible("Link copied.")
  wait(2s)
  expect not tab.is_visible("Link copied.")

  tab.click("Copy link")
  hold_and_wind(tab, "yellow", 0, 0)
  wait(12s)
  expect tab.is_visible("Link copied.")
  tab.pointer_up()
  wait(2s)
  expect not tab.is_visible("Link copied.")
}
