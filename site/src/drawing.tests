// What the GPU draws, as read from the canvas's pixels.
import test_tabs { BrowserTab, becomes_true, css, wait }
import ./helpers {
  around_hub, brightness_at, hold_and_wind, hue_at, hue_on_side_plate, hues_around, look, on_canvas,
  open_kitchen, order, paddle_of, point, read_hint, stir,
}
import ./rules/paddles { Paddle }
import ./rules/stirrers { Stirrer }

with test_tabs

test "the first screen shows the dish in its pot, and again on a side plate" {
  set_time_limit(12m)
  tab = open_kitchen()
  look(tab)
  expect [hue_at(tab, -415, -320), hue_at(tab, 150, -930), hue_at(tab, 0, -120)]
    == [:orange, :green, :green]
  expect List.filled_by(10, k => hue_at(tab, F64(k) * 37.0, 600)).count(hue => hue == :white) >= 5
  expect [hue_at(tab, 0, -600), hue_at(tab, 0, 1080)] == [:brown, :teal]
  expect [hue_on_side_plate(tab, -415, -320), hue_on_side_plate(tab, 0, -120)] == [:orange, :green]

  // The cloth is at the lower right, and the bare table at the upper left.
  expect List.filled_by(8, k => hue_at(tab, 860.0 + F64(k) * 35.0, 1040)).has(:red)
  expect hue_at(tab, -1000, -1000) == :brown
}

test "touching the pot puts the lid on, and stirs it into streaks of all three ingredients" {
  set_time_limit(12m)
  tab = open_kitchen()
  look(tab)
  before = hues_around(tab, 0, 0, 560)
  clear_air = brightness_around_pot(tab)
  point(tab, (0, 0))
  tab.pointer_down()
  tab.pointer_up()
  wait(1900ms)
  look(tab)
  expect hues_around(tab, 200, 200, 100).count(hue => hue == :teal) >= 12
    and hue_at(tab, 0, 600) == :teal
  steamy_air = brightness_around_pot(tab)
  expect List.filled_by(16, k => steamy_air[k] - clear_air[k]).any(gain => gain > 80)

  wait(2s)
  look(tab)
  after = hues_around(tab, 0, 0, 560)
  expect after.has(:orange) and after.has(:green) and after.has(:white)
  expect List.filled_by(24, k => before[k] != after[k]).count(has_changed => has_changed) >= 6

  // Each paddle's knob points up, and there are studs around its rim.
  expect [hue_at(tab, -330, -170), hue_at(tab, 346, -170)] == [:blue, :pink]
  expect hue_at(tab, -338, 660) == :blue
}

fn brightness_around_pot(tab: BrowserTab) -> List<Int> {
  List.filled_by(16, k => {
    angle = F64(k * -12).to_radians()
    brightness_at(tab, 1120.0 * angle.cos(), 1120.0 * angle.sin())
  })
}

test "each of seven rims is an unbroken line in its knob's color, with dark edges" {
  set_time_limit(12m)
  tab = open_kitchen()
  order(tab, "What the Cat Left")
  stir(tab)

  // With fewer pixels, smoothing would leave none of them in a thin line's own color.
  tab.resize(700, 480, pixel_ratio: 2)
  look(tab)
  colors = [0x38a8ff, 0xff5fb0, 0xffe14a, 0xa070ff, 0x30e8d0, 0xff3838, 0xc4d0e0]
  for k, paddle in Stirrer.seven.paddles() {
    // These are between the studs.
    places = List.filled_by(
      24,
      step => around_hub(paddle, F64(step) / 2.0 + 0.25, distance: F64(paddle.radius)),
    )
    clear = places.filter(place => is_clear_of_others(paddle, place))
    expect clear.size >= 6
    expect clear.filter(place => not shows_rim(tab, paddle, place, colors[k])) == []
  }
}

// Whether no other paddle's rim or crank lies over a place.
fn is_clear_of_others(paddle: Paddle, place: (F64, F64)) -> Bool {
  Stirrer.seven.paddles().filter(other => other != paddle).all(other => {
    (x, y) = (place.0 - F64(other.hub.x), place.1 - F64(other.hub.y))
    (x.hypot(y) - F64(other.radius)).abs() > 25.0 and x.hypot(y - y.clamp(-175.0, 0.0)) > 115.0
  })
}

fn shows_rim(tab: BrowserTab, paddle: Paddle, place: (F64, F64), rgb: Int) -> Bool {
  (x, y) = on_canvas(tab, place)
  outward = (place.1 - F64(paddle.hub.y)).atan2(place.0 - F64(paddle.hub.x))
  steps = List.filled_by(9, k => F64(k - 4) / 2.0)
  across = steps.map(
    step => tab.color_at(css("canvas"), x + step * outward.cos(), y + step * outward.sin())
  )
  (r, g, b) = (rgb >> 16, (rgb >> 8) & 255, rgb & 255)
  across.any(color => (color.r - r).abs() + (color.g - g).abs() + (color.b - b).abs() < 70)
    and across.any(color => color.r + color.g + color.b < 200)
}

test "a hint marks where the knob should stop, and there the dish sparkles and turns crisp" {
  set_time_limit(12m)
  tab = open_kitchen()
  stir(tab)
  look(tab)
  (knob, notches) = read_hint(tab)
  paddle = paddle_of(tab, knob)
  (middle, edge) =
    (around_hub(paddle, F64(notches)), around_hub(paddle, F64(notches), distance: 209))
  expect brightness_at(tab, middle.0, middle.1) < 240 and brightness_at(tab, edge.0, edge.1) > 600

  // Two notches round, the knob has come with the pointer.
  hold_and_wind(tab, knob, 0, 2 * notches.sign())
  wait(1s)
  look(tab)
  (x, y) = around_hub(paddle, F64(2 * notches.sign()))
  expect hue_at(tab, x + 8.0, y + 8.0).name == knob

  // The paddle's rim touches the pot's, so some sparkles fly over the dark enamel.
  expect sparkles_on_rim(tab, knob) == 0
  tab.pointer_up()
  hold_and_wind(tab, knob, 2 * notches.sign(), notches)
  expect becomes_true(2s, () => tab.is_visible("Next dish"))
  wait(200ms)
  look(tab)
  expect sparkles_on_rim(tab, knob) > 0

  wait(1s)
  look(tab)
  expect [hue_at(tab, -415, -320), hue_at(tab, 0, -120), hue_at(tab, 0, -600)]
    == [:orange, :green, :brown]
}

fn sparkles_on_rim(tab: BrowserTab, knob: Str) -> Int {
  (paddle, first) = (paddle_of(tab, knob), if knob == "blue" { 8.4 } else { 2.4 })
  places = List.filled_by(24, k => around_hub(paddle, first + F64(k) * 0.05, distance: 738))
  places.count(((x, y)) => brightness_at(tab, x, y) > 560)
}
