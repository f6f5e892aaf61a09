// Draws a frame, from the table up.
import browser
import gpu
import graphics { Frame, RenderPass, Sampler, Texture }
import shading { Camera2d, Quad, black, log2, smoothstep, transparent, vec2 }
import ../food/picture { Picture }
import ../food/pieces { Piece }
import ./backdrop
import ./broth
import ./layout { Layout }
import ./vegetables

// What's kept on the GPU for one dish. It can all be made again if the GPU is lost.
pub type Scene { pieces: gpu.Buffer<Piece>, backdrop: (Layout, Texture)? = none }

pub fn Scene.new(picture: Picture) -> Scene { Scene { pieces: gpu.Buffer.of(picture.pieces) } }

pub fn Scene.draw(edit self, canvas: HTMLCanvasElement, layout: Layout, time: F32) {
  var frame = Frame.new(canvas)
  table = @backdrop_for(frame, layout)
  blur = layout.camera.size.y / F32(frame.height) * 0.7

  // The food has a layer of its own, whose mipmaps give the soft shadow that it casts on the broth.
  sampler = Sampler { repeats: false, most_mipmaps: 5 }
  food = frame.render_to_texture(
    frame.width,
    frame.height,
    transparent,
    sampler: sampler,
    (edit pass) => {
      pass.camera = layout.camera
      vegetables.draw(edit pass, @pieces, blur)
    },
  )

  frame.render_to_screen(black, (edit pass) => {
    pass.camera = layout.camera
    pass.fill(pixel => table.load(pixel.column(), pixel.row()).rgb())
    broth.draw(edit pass, food, blur, time)
  })
}

fn Scene.backdrop_for(edit self, frame: Frame, layout: Layout) -> Texture {
  if @backdrop is some((painted_for, texture))
      and painted_for == layout
      and (texture.width, texture.height) == (frame.width, frame.height) {
    return texture
  }

  texture = backdrop.paint(frame.width, frame.height, layout, @pieces)
  @backdrop = (layout, texture)
  texture
}
