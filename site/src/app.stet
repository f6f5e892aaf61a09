// The page: it finds a GPU, and draws the pot on each frame.
import browser
import gpu
import graphics
import page
import shading { vec2 }
import ./food/designs
import ./food/picture { Picture }
import ./food/plating { Plate }
import ./scene/layout { Area, Layout }
import ./scene/scene { Scene }

var screen: HTMLCanvasElement? = none
var has_gpu: Bool? = none

// A browser may take its GPU away, as after a long sleep, and then have none for a while.
task find_gpu {
  loop {
    @has_gpu = await gpu.start()
    if @has_gpu == true {
      await gpu.lost()
      @has_gpu = none
    }

    await sleep(2s)
  }
}

task play {
  run while @has_gpu == true and @screen is some(canvas)

  var plate = Plate()
  designs.three_heaps(edit plate)
  var scene = Scene(Picture(plate.pieces))
  loop {
    now = await Window.next_frame()
    graphics.resize_to_display(canvas)
    if measure_layout() is some(layout) { scene.draw(canvas, layout, F32(now / 1000.0)) }
  }
}

fn measure_layout() -> Layout? {
  Layout((try area_of("canvas")).size, try area_of("#pot"), try area_of("#plate"))
}

fn area_of(selector: Str) -> Area? {
  rect = try page.rect(selector)
  size = vec2(F32(rect.width), F32(rect.height))
  Area { center: vec2(F32(rect.x), F32(rect.y)) + size / 2, size }
}

view Page() {
  <main class="dark">
    <canvas role="img" aria-label="A pot of stew" on.mount={@screen = element}></canvas>
    <header>
      <h1>"Unstir the Leftovers"</h1>
      if @has_gpu == false { <p role="alert">"This page needs a browser with WebGPU."</p> }
    </header>
    <div id="plate"></div>
    <div id="pot"></div>
  </main>
}
