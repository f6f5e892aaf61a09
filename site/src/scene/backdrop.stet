// What's around the stew: the table, the pot, and a side plate that shows the finished dish.
import gpu
import graphics { Extent, Frame, RenderPass, Sampler, Texture }
import shading { Camera2d, srgb, transparent }
import ../food/pieces { Piece }
import ./crockery
import ./layout { Layout }
import ./tabletop
import ./vegetables

const sauce = srgb(0x5c2a10)

// The side plate's radius, in the units of the picture that's on it.
const plate_units = 1190

// The table and the empty crockery are painted once, and again only when the window changes.
pub type Backdrop { layout: Layout, texture: Texture }

pub fn Backdrop.new(width: Extent, height: Extent, layout: Layout) -> Backdrop {
  Layout { camera, plate_center, plate_radius } = layout
  blur = layout.blur(height)
  sampler = Sampler { mipmaps: false }
  texture = graphics.create_texture_by_drawing(
    width,
    height,
    transparent,
    sampler: sampler,
    (edit pass) => {
      pass.camera = camera
      pass.fill(pixel => {
        at = pixel.position_2d()
        under = crockery.pot(tabletop.color_at(at, blur), at, blur)
        crockery.side_plate(under, (at - plate_center) / plate_radius, blur / plate_radius, sauce)
      })
    },
  )

  Backdrop { layout, texture }
}

pub fn Backdrop.fits(self, frame: Frame, layout: Layout) -> Bool {
  @layout == layout and (@texture.width, @texture.height) == (frame.width, frame.height)
}

pub fn Backdrop.draw(self, edit pass: RenderPass, dish: gpu.Buffer<Piece>) {
  pass.fill(pixel => @texture.load(pixel.column(), pixel.row()).rgb())

  Layout { camera, plate_center, plate_radius } = @layout
  shrink = plate_units / plate_radius
  pass.camera = Camera2d {
    top_left: (camera.top_left - plate_center) * shrink,
    size: camera.size * shrink,
  }

  vegetables.draw(edit pass, dish, 1, @layout.blur(@texture.height) * shrink)
}
