// Draws a frame, from the table up.
import browser
import gpu
import graphics { Frame, RenderPass, Sampler }
import shading { black, transparent }
import ../food/pieces { Piece }
import ../play/game { Game }
import ../rules/paddles { Turn }
import ./backdrop { Backdrop }
import ./broth
import ./flow { Swirl }
import ./handles
import ./layout { Layout }
import ./lid
import ./signs
import ./specks { Speck }
import ./steam
import ./vegetables

// The food has a layer of its own, whose mipmaps give the soft shadow that it casts on the gravy.
const food_sampler = Sampler { repeats: false, most_mipmaps: 5 }

// What's kept on the GPU, all of which can be made again from the game. `specks` is a copy of the
// stew of dish `number`, as it was when it had this `tangle`.
pub type Scene {
  number: Size,
  pieces: gpu.Buffer<Piece>,
  tangle: List<Turn>,
  specks: gpu.Buffer<Speck>,
  backdrop: Backdrop? = none,
}

pub fn Scene.new(game: Game) -> Scene {
  Scene {
    number: game.number,
    pieces: gpu.Buffer.of(game.picture.pieces),
    tangle: [],
    specks: specks.new(game.picture.value),
  }
}

pub fn Scene.draw(edit self, canvas: HTMLCanvasElement, layout: Layout, game: Game, time: F32) {
  @catch_up(game)
  var frame = Frame.new(canvas)
  backdrop = @backdrop_for(frame, layout)
  blur = layout.blur(frame.height)
  way_back = gpu.Buffer.of(flow.way_back(game.visible_stew().tangle, game.controls.crank()))

  food = frame.render_to_texture(
    frame.width,
    frame.height,
    transparent,
    sampler: food_sampler,
    (edit pass) => {
      pass.camera = layout.camera
      @draw_food(edit pass, game, way_back, blur)
    },
  )

  frame.render_to_screen(black, (edit pass) => {
    backdrop.draw(edit pass, @pieces)
    pass.camera = layout.camera
    broth.draw(edit pass, food, way_back, blur, time)
    signs.draw_hint(edit pass, game, blur, time)
    handles.draw(edit pass, game, blur)
    signs.draw_flash(edit pass, game)
    lid.draw(edit pass, game, blur)
    steam.draw(edit pass, game, time)
  })
}

fn Scene.catch_up(edit self, game: Game) {
  if game.number != @number { self = Scene { ..Scene(game), backdrop: @backdrop } }
  stew = game.visible_stew()
  if stew.tangle == @tangle { return }
  @tangle = stew.tangle
  specks.move(edit @specks, stew.specks)
}

fn Scene.draw_food(
  self,
  edit pass: RenderPass,
  game: Game,
  way_back: gpu.Buffer<Swirl>,
  blur: F32,
) {
  slack = flow.slack_of(game.controls.crank())
  if game.crispness < 1 {
    specks.draw(edit pass, @specks, slack, way_back, game.crispness)
  }

  if game.crispness > 0 { vegetables.draw(edit pass, @pieces, game.crispness, blur) }
}

fn Scene.backdrop_for(edit self, frame: Frame, layout: Layout) -> Backdrop {
  if @backdrop is some(kept) and kept.fits(frame, layout) { return kept }
  fresh = Backdrop(frame.width, frame.height, layout)
  @backdrop = fresh
  fresh
}
