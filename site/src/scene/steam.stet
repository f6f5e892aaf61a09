// Steam, which rises from a finished dish and leaks from under the lid. There's none during play,
// where it would hide the streaks.
import gpu
import graphics { RenderPass }
import shading { Quad, Vec2, abs, direction, noise, smoothstep, vec2, white }
import ../play/game { Game }

// The steam leans this way as it rises.
const draft = vec2(0.45, -0.9)

pub fn draw(edit pass: RenderPass, game: Game, time: F32) {
  (from_dish, from_rim) = (game.crispness, smoothstep(0.5, 1, game.lid))
  if from_dish + from_rim == 0 { return }
  pass.draw_quads(
    gpu.Buffer.of([Quad.square(draft * 200, 1500)]),
    :alpha,
    quad => quad,
    (pixel, _) => {
      at = pixel.position_2d()
      over_dish = smoothstep(1250, 500, (at - draft * 400).length())
      over_rim = smoothstep(280, 0, abs((at - draft * 90).length() - 1100))
      white.with_alpha(wisps(at, time) * (over_dish * from_dish * 0.09 + over_rim * from_rim * 0.4))
    },
  )
}

fn wisps(at: Vec2, time: F32) -> F32 {
  place = at / 420 - draft * (time * 0.3)
  curl = vec2(noise(place * 1.3 + time * 0.1), noise(place * 1.3 + 17 - time * 0.08))
  strands = 1 - abs(noise((place + curl * 1.1).rotate(direction(0.6))) * 2 - 1)
  strands.powi(4) * smoothstep(0.35, 0.9, noise(place * 0.8 + 31))
}
