// All that stands still: the table, the empty pot, and a side plate that shows the finished dish.
// It's painted once, and again only when the window or the dish changes.
import gpu
import graphics { Extent, Sampler, Texture }
import shading { Camera2d, srgb, transparent }
import ../food/pieces { Piece }
import ./crockery
import ./layout { Layout }
import ./tabletop
import ./vegetables

const sauce = srgb(0x5c2a10)

// The side plate's radius, in the units of the picture that's on it.
const plate_units = 1190

pub fn paint(width: Extent, height: Extent, layout: Layout, pieces: gpu.Buffer<Piece>) -> Texture {
  Layout { camera, plate_center, plate_radius } = layout
  blur = layout.blur(height)
  sampler = Sampler { repeats: false, mipmaps: false }
  graphics.create_texture_by_drawing(width, height, transparent, sampler: sampler, (edit pass) => {
    pass.camera = camera
    pass.fill(pixel => {
      at = pixel.position_2d()
      under = crockery.pot(tabletop.color_at(at, blur), at, blur)
      crockery.side_plate(under, (at - plate_center) / plate_radius, blur / plate_radius, sauce)
    })

    shrink = plate_units / plate_radius
    pass.camera = Camera2d {
      top_left: (camera.top_left - plate_center) * shrink,
      size: camera.size * shrink,
    }

    vegetables.draw(edit pass, pieces, 1, blur * shrink)
  })
}
