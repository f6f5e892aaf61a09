// What the page's tests share.
import json
import test_tabs { BrowserTab, becomes_true, css, open_blank_tab, role, wait }
import ./play/attempt { Attempt }
import ./play/knobs { Knob }
import ./play/menu
import ./rules/paddles { Paddle }

// ## Opening the page

// It hides pink 5 counterclockwise, blue 5 counterclockwise, and then yellow 7 clockwise. With
// three paddles, the next one isn't also the previous one.
pub const sunflower = "/?dish=3&seed=0"

// Drawing is slow without a real GPU, so it's off until `look` is called. The browser is given
// what's `saved` before the page loads.
pub fn open_kitchen(
  address: Str = "/",
  browser: Str = "tab",
  saved: Map<Text, Text> = Map(),
  size: (Int, Int) = (900, 600),
  has_touch: Bool = false,
  is_hidden: Bool = false,
) -> BrowserTab {
  tab = open_blank_tab(browser: browser)
  tab.add_gpu()
  if has_touch { tab.add_touch_screen() }
  tab.resize(size.0, size.1)
  for key, text in saved { tab.store(:local, key, text) }
  if is_hidden { tab.hide() }
  visit(tab, address)
  tab
}

// Opens a link and stirs its dish up, in a browser whose switch is still on.
pub fn open_in_play(address: Str = sunflower, shows_crease: Bool = true) -> BrowserTab {
  tab = open_kitchen(address: address)
  if not shows_crease { tab.click("Show Crease") }
  stir(tab)
  tab
}

pub fn visit(tab: BrowserTab, address: Str) {
  tab.visit(address)
  stop_drawing(tab)
}

pub fn reload(tab: BrowserTab) {
  tab.reload()
  stop_drawing(tab)
}

pub fn go_back(tab: BrowserTab) {
  tab.back()
  stop_drawing(tab)
}

pub fn go_forward(tab: BrowserTab) {
  tab.forward()
  stop_drawing(tab)
}

fn stop_drawing(tab: BrowserTab) {
  tab.set_gpu_drawing(false)
  tab.set_frame_rate(10)
}

// ## Playing

pub fn order(tab: BrowserTab, title: Str) {
  tab.click("Menu")
  tab.click(css(".dishes strong", text: title))
}

pub fn stir(tab: BrowserTab) {
  tab.click("Stir it up")
  expect becomes_true(10s, () => tab.is_visible("Hint"))
  wait(800ms)
}

pub fn press_keys(tab: BrowserTab, names: [Str]) {
  for name in names { tab.press(name) }
  wait(1s)
}

// Chooses a paddle and winds it by the keys, and waits until it's still.
pub fn wind(tab: BrowserTab, knob: Str, notches: Int) {
  for _ in 0..7 {
    if (gauge(tab, "crease") + gauge(tab, "paddle")).starts_with(knob) { break }
    tab.press("down")
  }

  press_keys(tab, List.filled(notches.abs(), if notches > 0 { "right" } else { "left" }))
  wait(1s)
}

pub fn press_undo(tab: BrowserTab) {
  tab.click("Undo")
  wait(2s)
}

// Presses on a paddle's knob, and drags it from one notch to another.
pub fn hold_and_wind(tab: BrowserTab, knob: Str, from: Int, to: Int) {
  paddle = paddle_of(tab, knob)
  for k in 0..=(to - from).abs() {
    point(tab, around_hub(paddle, F64(from + k * (to - from).sign())))
    if k == 0 { tab.pointer_down() }
  }
}

pub fn drag(tab: BrowserTab, knob: Str, notches: Int) {
  hold_and_wind(tab, knob, 0, notches)
  tab.pointer_up()
  wait(1500ms)
}

pub fn follow_hint(tab: BrowserTab) {
  (knob, notches) = read_hint(tab)
  drag(tab, knob, notches)
}

pub fn serve_sunflower(tab: BrowserTab) {
  wind(tab, "yellow", -7)
  finish_sunflower(tab)
}

// This starts with yellow found.
pub fn finish_sunflower(tab: BrowserTab) {
  wind(tab, "blue", 5)
  wind(tab, "pink", 5)
}

// The scramble is found from what's been saved, and has to be a new one.
pub fn serve_another_sunflower(tab: BrowserTab) {
  seed = json.try_decode<Attempt>(tab.stored(:local, "attempt/3") else "")?.seed
    else panic("it wasn't saved")
  dish = menu.dish(2)
  expect dish.scramble(seed) != dish.scramble(0)
  for turn in reverse dish.scramble(seed) {
    knob = Knob.all[dish.stirrer.paddles().find(turn.paddle) else panic("no such paddle")]
    wind(tab, knob.name, -turn.notches)
  }
}

// ## Reading the page

pub fn panel_words(tab: BrowserTab) -> List<Text> { tab.texts(css("main > header, main > footer")) }

pub fn advice(tab: BrowserTab) -> Text { tab.texts(css("footer [role=status]")).join("") }

pub fn gauge(tab: BrowserTab, name: Str) -> Text {
  tab.texts(css("#{name} > :last-child")).join("")
}

pub fn is_plated(tab: BrowserTab, title: Str) -> Bool {
  tab.texts(css("h2")) == [title] and tab.is_enabled("Stir it up")
}

pub fn has_dialog(tab: BrowserTab) -> Bool { tab.count(css("dialog")) > 0 }

pub fn has_crease(tab: BrowserTab) -> Bool { tab.count(css("#crease")) > 0 }

// The paddle and the number, which the bar has to agree with.
pub fn read_crease(tab: BrowserTab) -> (Text, Int) {
  words = tab.texts(css("#crease > :last-child")).join("")
  (knob, number) = words.cut(' ')
  crease = number?.to_int() else panic("no number")
  expect tab.attribute(css("#crease .gauge div"), "style") == "width: {crease}%;"
  (knob, crease)
}

// What's copied, after the site's name.
pub fn copy_link(tab: BrowserTab) -> Text {
  tab.click("Copy link")
  expect tab.texts(css(".notice")) == ["Link copied."]
  tab.copied()?.strip_prefix("https://page.test") else panic("no link to this site was copied")
}

// The knob and the notches that the hint on the page asks for.
pub fn read_hint(tab: BrowserTab) -> (Text, Int) {
  sentence = advice(tab)
  ["Drag", "the", knob, "paddle", count, _, way] = sentence.split(' ').list() else panic("no hint")
  notches = count.to_int() else panic("no number")
  (knob, if way == "clockwise." { notches } else { -notches })
}

pub fn stars_won(tab: BrowserTab) -> Int {
  expect tab.is_visible("Next dish")
  tab.count(css("footer .won"))
}

// The stars of the dish that's been served, and whether it has an eye, as its words must agree.
pub fn award(tab: BrowserTab) -> (Int, Bool) {
  has_eye = tab.is_visible(role(:img, "Served by eye"))
  expect advice(tab).starts_with(if has_eye { "Served by eye! " } else { "Served! " })
  (stars_won(tab), has_eye)
}

// What the menu lists after the twelve dishes, each dish's attempt, and the stars of each dish that
// has an eye.
pub data MenuWords { specials: List<Text>, attempts: List<Text>, eyes: List<Text> }

pub fn read_menu(tab: BrowserTab) -> MenuWords {
  tab.click("Menu")
  titles = tab.texts(css(".dishes strong"))
  var attempts = List<Text>(), eyes = List<Text>()
  for k, title in titles {
    row = ".dishes button:nth-child({k + 1})"
    for words in tab.texts(css("{row} .attempt")) { attempts.push("{title}: {words}") }
    if tab.is_visible(css("{row} [role=img][aria-label='Served by eye']")) {
      eyes.push("{title}: {tab.count(css("{row} .won"))}")
    }
  }

  tab.click("Close")
  MenuWords {
    specials: titles[12..].map(title => title.replace("Chef's Special ", "")),
    attempts,
    eyes,
  }
}

pub fn all_saved(tab: BrowserTab) -> Map<Text, Text> {
  Map.of(tab.stored_keys(:local), key => (key, tab.stored(:local, key) else panic("it's gone")))
}

// ## Places, which are in the pot's units

// The boxes that the style sheet leaves for the pot and the side plate show this many units across.
// These figures aren't taken from the scene, so that a change there is noticed.
pub const pot_span = 2260.0
const plate_span = 2380.0

// A knob is this far from its hub.
const arm_length = 175.0

// The paddle that has this knob, in the pot of the dish that the page names.
pub fn paddle_of(tab: BrowserTab, knob: Str) -> Paddle {
  heading = tab.texts(css("main > header > p")).join("")
  dish = heading.split(' ').list()[1].to_int() else panic("no dish is named")
  menu.dish(dish - 1).stirrer.paddles()[Int(Knob.from_name(knob) else panic("no such knob"))]
}

// The place that's `distance` from a paddle's hub, some notches clockwise from straight up.
pub fn around_hub(paddle: Paddle, notches: F64, distance: F64 = arm_length) -> (F64, F64) {
  angle = (notches * 30.0).to_radians()
  (F64(paddle.hub.x) + distance * angle.sin(), F64(paddle.hub.y) - distance * angle.cos())
}

// Where a place in the pot is on the canvas, in pixels.
pub fn on_canvas(tab: BrowserTab, place: (F64, F64)) -> (F64, F64) {
  in_box(tab, "#pot", pot_span, place)
}

fn in_box(tab: BrowserTab, box: Str, span: F64, place: (F64, F64)) -> (F64, F64) {
  (rect, canvas) = (tab.bounding_box(css(box)), tab.bounding_box(css("canvas")))
  scale = min(rect.width, rect.height) / span
  (
    rect.x - canvas.x + rect.width / 2.0 + place.0 * scale,
    rect.y - canvas.y + rect.height / 2.0 + place.1 * scale,
  )
}

pub fn point(tab: BrowserTab, place: (F64, F64)) {
  (x, y) = on_canvas(tab, place)
  tab.point_at(css("canvas"), x, y)
}

// ## Looking at the picture

pub type Hue = orange | green | white | brown | teal | red | yellow | blue | pink | other

pub fn look(tab: BrowserTab) {
  tab.set_gpu_drawing(true)
  wait(200ms)
  tab.set_gpu_drawing(false)
}

pub fn hue_at(tab: BrowserTab, x: F64, y: F64) -> Hue { hue_of(tab, on_canvas(tab, (x, y))) }

pub fn hue_on_side_plate(tab: BrowserTab, x: F64, y: F64) -> Hue {
  hue_of(tab, in_box(tab, "#plate", plate_span, (x, y)))
}

fn hue_of(tab: BrowserTab, pixel: (F64, F64)) -> Hue {
  color = tab.color_at(css("canvas"), pixel.0, pixel.1)
  (r, g, b) = (Int(color.r), Int(color.g), Int(color.b))
  if min(r, min(g, b)) > 150 and (r - b).abs() < 60 and (r - g).abs() < 30 { return :white }
  if g > r + 25 and g > b + 40 { return :green }
  if b > g + 30 and b > r + 60 { return :blue }
  if g > r + 40 and b > r + 40 { return :teal }
  if r > 180 and b > g + 20 { return :pink }
  if r > 200 and g > 190 and b < 150 { return :yellow }
  if r > 190 and g > b + 40 { return :orange }
  if r > g + 70 and g < b + 15 { return :red }
  if r < 160 and r > g > b { :brown } else { :other }
}

// The hues at 24 places around a circle.
pub fn hues_around(tab: BrowserTab, x: F64, y: F64, radius: F64) -> List<Hue> {
  List.filled_by(24, k => {
    angle = F64(k * 15).to_radians()
    hue_at(tab, x + radius * angle.cos(), y + radius * angle.sin())
  })
}

// The sum of a place's red, green and blue, from 0 to 765.
pub fn brightness_at(tab: BrowserTab, x: F64, y: F64) -> Int {
  (left, top) = on_canvas(tab, (x, y))
  color = tab.color_at(css("canvas"), left, top)
  Int(color.r) + color.g + color.b
}
