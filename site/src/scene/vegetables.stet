// Draws whole pieces, as a dish looks before it's stirred and once it's solved.
import gpu
import graphics { RenderPass }
import shading { Quad, Rgba, Vec2, black, smoothstep, vec2 }
import ../food/pieces { Piece }
import ./shapes { coverage, paint }

pub fn draw(edit pass: RenderPass, pieces: gpu.Buffer<Piece>, blur: F32) {
  pass.draw_quads(
    pieces,
    :premultiplied,
    piece => Quad.square(piece.at, piece.extent() + 16),
    (pixel, piece) => with_shadow(piece, pixel.position_2d(), blur),
  )
}

fn with_shadow(piece: Piece, at: Vec2, blur: F32) -> Rgba {
  shadow = black.with_alpha(smoothstep(9, -7, piece.outside(at - vec2(4, 6))) * 0.55)
  paint(shadow, piece.color_at(at), coverage(piece.outside(at), blur))
}
