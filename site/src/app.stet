// The page, which draws the pot on each frame.
import browser
import graphics
import page
import shading { Vec2, vec2 }
import ./address { BrowserCopier, Copier }
import ./dialogs
import ./input
import ./keys
import ./kitchen
import ./panel
import ./play/game { Game }
import ./presence
import ./scene/layout { Area, Layout }
import ./scene/scene { Scene }

with Copier = BrowserCopier {}

// Hints and Crease cost stars and eyes, so they come only by functions that check they'll be seen.
claim never uses Game.take_hint except [input.take_hint]
claim never uses Game.show_crease except [kitchen.update_crease]

var screen: HTMLCanvasElement? = none

task play {
  run while presence.has_pot and @screen is some(canvas)

  var scene = Scene(kitchen.game), time = 0.0
  var last_frame = await Window.next_frame()
  loop {
    now = await Window.next_frame()

    // A hidden tab gets no frames, so the gap is limited.
    seconds = min(now - last_frame, 100.0) / 1000.0
    (last_frame, time) = (now, time + seconds)
    kitchen.step(F32(seconds))
    graphics.resize_to_display(canvas)
    if measure_layout() is some(layout) { scene.draw(canvas, layout, kitchen.game, F32(time)) }
  }
}

fn point_of(event: PointerEvent) -> Vec2 { vec2(F32(event.client_x), F32(event.client_y)) }

// Where a point of the window is just now, in the pot's units.
fn place_of(point: Vec2) -> Vec2? {
  canvas = try area_of("canvas")
  measure_layout()?.place((point - canvas.center) / canvas.size + vec2(0.5, 0.5))
}

fn measure_layout() -> Layout? {
  Layout(try area_of("canvas"), try area_of("#pot"), try area_of("#plate"))
}

fn area_of(selector: Str) -> Area? {
  rect = try page.rect(selector)
  size = vec2(F32(rect.width), F32(rect.height))
  Area { center: vec2(F32(rect.x), F32(rect.y)) + size / 2, size }
}

view Page() {
  if presence.has_left { return }
  <main class="dark" on.keydown={keys.press(event)}>
    <Stove/>
    <panel.Heading/>
    <div id="plate"></div>
    <div id="pot"></div>
    <footer>
      if presence.has_pot {
        <panel.Dashboard/>
      } else if presence.has_gpu == false {
        <p role="alert">"This page needs a browser with WebGPU."</p>
      }
    </footer>
    <dialogs.Toolbar/>
  </main>
}

view Stove() {
  // The pointer that's pressed. Others are ignored until it's lifted.
  var holder: Int? = none

  // Where the pointer last was. This is in the window, so only the hand itself can change it.
  var last_point = vec2(0, 0)

  fn press(event: PointerEvent) {
    if event.button != 0 or (@holder is some(id) and id != event.id) { return }
    @holder = event.id
    @last_point = point_of(event)
    input.press(place_of(@last_point) else return)
  }

  fn move(event: PointerEvent) {
    if @holder is some(id) and id != event.id { return }
    from = replace(edit @last_point, point_of(event))
    input.point(place_of(from) else return, place_of(@last_point) else return)
  }

  fn lift(event: PointerEvent) {
    if @holder != event.id { return }
    @holder = none
    input.release()
  }

  <canvas
    role="img"
    aria-label="A pot of stew with round paddles in it. Drag around a paddle's hub to wind it."
    on.mount={@screen = element}
    on.pointerdown={press(event)}
    on.pointermove={move(event)}
    on.pointerup={lift(event)}
    on.pointercancel={lift(event)}
  ></canvas>
}
