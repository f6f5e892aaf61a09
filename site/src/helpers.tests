// What the page's tests share. Places are in the pot's units, and are found on the screen from the
// box that the style sheet leaves for the pot.
import json
import test_tabs { BrowserTab, becomes_true, css, role, open_blank_tab, wait }
import ./play/attempt { Attempt }
import ./play/knobs { Knob }
import ./play/menu

pub type Hue = orange | green | white | brown | teal | red | yellow | blue | pink | other

// Drawing is slow without a real GPU, so it's off until `look` is called.
pub fn open_kitchen(address: Str = "/") -> BrowserTab {
  tab = open_blank_tab()
  tab.add_gpu()
  tab.resize(900, 600)
  visit(tab, address)
  tab
}

pub fn visit(tab: BrowserTab, address: Str) {
  tab.visit(address)
  stop_drawing(tab)
}

pub fn reload(tab: BrowserTab) {
  tab.reload()
  stop_drawing(tab)
}

pub fn go_back(tab: BrowserTab) {
  tab.back()
  stop_drawing(tab)
}

pub fn go_forward(tab: BrowserTab) {
  tab.forward()
  stop_drawing(tab)
}

fn stop_drawing(tab: BrowserTab) {
  tab.set_gpu_drawing(false)
  tab.set_frame_rate(10)
}

pub fn order(tab: BrowserTab, title: Str) {
  tab.click("Menu")
  tab.click(css(".dishes strong", text: title))
}

pub fn press_keys(tab: BrowserTab, names: [Str]) {
  for name in names { tab.press(name) }
  wait(1s)
}

pub fn panel_words(tab: BrowserTab) -> List<Text> { tab.texts(css("main > header, main > footer")) }

pub fn look(tab: BrowserTab) {
  tab.set_gpu_drawing(true)
  wait(200ms)
  tab.set_gpu_drawing(false)
}

pub fn stir(tab: BrowserTab) {
  tab.click("Stir it up")
  expect becomes_true(10s, () => tab.is_visible("Hint"))
  wait(800ms)
}

pub fn advice(tab: BrowserTab) -> Text { tab.texts(css("footer [role=status]")).join("") }

// Where a place is on the canvas, in a box that shows `span` units across.
pub fn on_screen(tab: BrowserTab, box: Str, span: F64, x: F64, y: F64) -> (F64, F64) {
  (rect, canvas) = (tab.bounding_box(css(box)), tab.bounding_box(css("canvas")))
  scale = min(rect.width, rect.height) / span
  (
    rect.x - canvas.x + rect.width / 2.0 + x * scale,
    rect.y - canvas.y + rect.height / 2.0 + y * scale,
  )
}

pub fn hue_at(tab: BrowserTab, x: F64, y: F64) -> Hue {
  hue_of(tab, on_screen(tab, "#pot", 2260, x, y))
}

pub fn hue_on_side_plate(tab: BrowserTab, x: F64, y: F64) -> Hue {
  hue_of(tab, on_screen(tab, "#plate", 2380, x, y))
}

fn hue_of(tab: BrowserTab, pixel: (F64, F64)) -> Hue {
  color = tab.color_at(css("canvas"), pixel.0, pixel.1)
  (r, g, b) = (Int(color.r), Int(color.g), Int(color.b))
  if min(r, min(g, b)) > 150 and (r - b).abs() < 60 and (r - g).abs() < 30 { return :white }
  if g > r + 25 and g > b + 40 { return :green }
  if b > g + 30 and b > r + 60 { return :blue }
  if g > r + 40 and b > r + 40 { return :teal }
  if r > 180 and b > g + 20 { return :pink }
  if r > 200 and g > 190 and b < 150 { return :yellow }
  if r > 190 and g > b + 40 { return :orange }
  if r > g + 70 and g < b + 15 { return :red }
  if r < 160 and r > g > b { :brown } else { :other }
}

pub fn point(tab: BrowserTab, x: F64, y: F64) {
  (left, top) = on_screen(tab, "#pot", 2260, x, y)
  tab.point_at(css("canvas"), left, top)
}

// The hues at 24 places around a circle.
pub fn hues_around(tab: BrowserTab, x: F64, y: F64, radius: F64) -> List<Hue> {
  List.filled_by(24, k => {
    angle = F64(k * 15).to_radians()
    hue_at(tab, x + radius * angle.cos(), y + radius * angle.sin())
  })
}

// Winds one of the two paddles of the first dishes by dragging its knob.
pub fn hold_and_wind(tab: BrowserTab, knob: Str, from: Int, to: Int) {
  for k in 0..=(to - from).abs() {
    (x, y) = around_hub(knob, F64(from + k * (to - from).sign()), 175)
    point(tab, x, y)
    if k == 0 { tab.pointer_down() }
  }
}

pub fn drag(tab: BrowserTab, knob: Str, notches: Int) {
  hold_and_wind(tab, knob, 0, notches)
  tab.pointer_up()
  wait(1500ms)
}

// The knob and the notches that the hint on the page asks for.
pub fn read_hint(tab: BrowserTab) -> (Text, Int) {
  sentence = advice(tab)
  ["Drag", "the", knob, "paddle", count, _, way] = sentence.split(' ').list() else panic("no hint")
  notches = count.to_int() else panic("no number")
  (knob, if way == "clockwise." { notches } else { -notches })
}

pub fn follow_hint(tab: BrowserTab) {
  (knob, notches) = read_hint(tab)
  drag(tab, knob, notches)
}

// The sum of a place's red, green and blue, from 0 to 765.
pub fn brightness_at(tab: BrowserTab, x: F64, y: F64) -> Int {
  (left, top) = on_screen(tab, "#pot", 2260, x, y)
  color = tab.color_at(css("canvas"), left, top)
  Int(color.r) + color.g + color.b
}

// The place that's `distance` from a paddle's hub, some notches clockwise from straight up.
pub fn around_hub(knob: Str, notches: F64, distance: F64) -> (F64, F64) {
  angle = (notches * 30.0).to_radians()
  ((if knob == "blue" { -338.0 } else { 338.0 }) + distance * angle.sin(), -distance * angle.cos())
}

// It hides pink 5 counterclockwise, blue 5 counterclockwise, and then yellow 7 clockwise.
pub const sunflower = "/?dish=3&seed=0"

pub fn gauge(tab: BrowserTab, name: Str) -> Text {
  tab.texts(css("#{name} > :last-child")).join("")
}

// Chooses a paddle and winds it by the keys, and waits until it's still.
pub fn wind(tab: BrowserTab, knob: Str, notches: Int) {
  for _ in 0..7 {
    if (gauge(tab, "crease") + gauge(tab, "paddle")).starts_with(knob) { break }
    tab.press("down")
  }

  press_keys(tab, List.filled(notches.abs(), if notches > 0 { "right" } else { "left" }))
  wait(1s)
}

pub fn press_undo(tab: BrowserTab) {
  tab.click("Undo")
  wait(2s)
}

pub fn serve_sunflower(tab: BrowserTab) {
  for (knob, notches) in [("yellow", -7), ("blue", 5), ("pink", 5)] { wind(tab, knob, notches) }
}

// The scramble is found from what's been saved, and has to be a new one.
pub fn serve_another_sunflower(tab: BrowserTab) {
  seed = json.try_decode<Attempt>(tab.stored(:local, "attempt/3") else "")?.seed
    else panic("it wasn't saved")
  dish = menu.dish(2)
  expect dish.scramble(seed) != dish.scramble(0)
  for turn in reverse dish.scramble(seed) {
    knob = Knob.all[dish.stirrer.paddles().find(turn.paddle) else panic("no such paddle")]
    wind(tab, knob.name, -turn.notches)
  }
}

pub fn stars_won(tab: BrowserTab) -> Int {
  expect tab.is_visible("Next dish")
  tab.count(css("footer .won"))
}

pub fn all_saved(tab: BrowserTab) -> Map<Text, Text> {
  Map.of(tab.stored_keys(:local), key => (key, tab.stored(:local, key) else panic("it's gone")))
}

pub fn stir_without_crease(address: Str = sunflower) -> BrowserTab {
  tab = open_kitchen(address: address)
  tab.click("Show Crease")
  stir(tab)
  tab
}

// The stars of the dish that's been served, and whether it has an eye, as its words must agree.
pub fn award(tab: BrowserTab) -> (Int, Bool) {
  has_eye = tab.is_visible(role(:img, "Served by eye"))
  expect advice(tab).starts_with(if has_eye { "Served by eye! " } else { "Served! " })
  (stars_won(tab), has_eye)
}

pub fn finish_sunflower(tab: BrowserTab) {
  wind(tab, "blue", 5)
  wind(tab, "pink", 5)
}
