// What the page's tests share. Places are in the pot's units, and are found on the screen from the
// box that the style sheet leaves for the pot.
import test_tabs { BrowserTab, css, open_blank_tab, wait }

pub type Hue = orange | green | white | brown | teal | red | yellow | blue | pink | other

// Drawing is slow without a real GPU, so it's off until `look` is called.
pub fn open_kitchen() -> BrowserTab {
  tab = open_blank_tab()
  tab.add_gpu()
  tab.resize(900, 600)
  tab.visit("/")
  look(tab)
  tab
}

pub fn look(tab: BrowserTab) {
  tab.set_gpu_drawing(true)
  wait(50ms)
  tab.set_gpu_drawing(false)
}

// Where a place is on the screen, in a box that shows `span` units across.
fn on_screen(tab: BrowserTab, box: Str, span: F64, x: F64, y: F64) -> (F64, F64) {
  rect = tab.bounding_box(css(box))
  scale = min(rect.width, rect.height) / span
  (rect.x + rect.width / 2.0 + x * scale, rect.y + rect.height / 2.0 + y * scale)
}

pub fn hue_at(tab: BrowserTab, x: F64, y: F64) -> Hue {
  hue_of(tab, on_screen(tab, "#pot", 2260, x, y))
}

pub fn hue_on_side_plate(tab: BrowserTab, x: F64, y: F64) -> Hue {
  hue_of(tab, on_screen(tab, "#plate", 2380, x, y))
}

fn hue_of(tab: BrowserTab, pixel: (F64, F64)) -> Hue {
  color = tab.color_at(css("canvas"), pixel.0, pixel.1)
  (r, g, b) = (Int(color.r), Int(color.g), Int(color.b))
  if min(r, min(g, b)) > 150 and (r - b).abs() < 60 and (r - g).abs() < 30 { return :white }
  if g > r + 25 and g > b + 40 { return :green }
  if b > g + 30 and b > r + 60 { return :blue }
  if g > r + 40 and b > r + 40 { return :teal }
  if r > 180 and b > g + 20 { return :pink }
  if r > 200 and g > 190 and b < 150 { return :yellow }
  if r > 190 and g > b + 40 { return :orange }
  if r > g + 70 and g < b + 15 { return :red }
  if r < 160 and r > g > b { :brown } else { :other }
}

pub fn point(tab: BrowserTab, x: F64, y: F64) {
  (left, top) = on_screen(tab, "#pot", 2260, x, y)
  tab.point_at(css("canvas"), left, top)
}

// The hues at 24 places around a circle.
pub fn hues_around(tab: BrowserTab, x: F64, y: F64, radius: F64) -> List<Hue> {
  List.filled_by(24, k => {
    angle = F64(k * 15).to_radians()
    hue_at(tab, x + radius * angle.cos(), y + radius * angle.sin())
  })
}
