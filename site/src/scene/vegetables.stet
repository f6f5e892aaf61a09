// Draws whole pieces, as a dish looks before it's stirred and once it's solved.
import gpu
import graphics { RenderPass }
import shading { Quad, Rgba, Vec2, black, saturate, smoothstep, vec2 }
import ../food/pieces { Piece }
import ./shapes { coverage, paint }

// As a dish's crispness goes from 0 to 1, it spreads out from the middle of the pot in a wave.
pub fn crispness_at(at: Vec2, crispness: F32) -> F32 { saturate(crispness * 3 - at.length() / 500) }

pub fn draw(edit pass: RenderPass, pieces: gpu.Buffer<Piece>, crispness: F32, blur: F32) {
  pass.draw_quads(
    pieces,
    :premultiplied,
    piece => Quad.square(piece.at, popped(piece, crispness).extent() + 16),
    (pixel, piece) => {
      opacity = smoothstep(0, 0.3, crispness_at(piece.at, crispness))
      with_shadow(popped(piece, crispness), pixel.position_2d(), blur) * opacity
    },
  )
}

// A piece swells for a moment as the wave passes it.
fn popped(piece: Piece, crispness: F32) -> Piece {
  progress = crispness_at(piece.at, crispness)
  Piece { ..piece, size: piece.size * (1 + progress * (1 - progress)) }
}

fn with_shadow(piece: Piece, at: Vec2, blur: F32) -> Rgba {
  shadow = black.with_alpha(smoothstep(9, -7, piece.outside(at - vec2(4, 6))) * 0.55)
  paint(shadow, piece.color_at(at), coverage(piece.outside(at), blur))
}
