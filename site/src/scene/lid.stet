// The lid, which slides on to hide the stirring, and rattles once for each hidden turn.
import gpu
import graphics { RenderPass }
import shading {
  Quad, Rgba, Vec2, abs, black, cos, direction, exp, floor, fract, sin, smoothstep, srgb, vec2,
}
import ../food/light
import ../play/game { Game, rattle_seconds }
import ./crockery { enamel }
import ./shapes { coverage, leaning, paint }

const lid_radius = 1075
const steel = srgb(0xd8c9a8)

pub fn draw(edit pass: RenderPass, game: Game, blur: F32) {
  if game.lid == 0 { return }
  out_of_sight = vec2(pass.camera.top_left.x + pass.camera.size.x + lid_radius + 200, -700)
  center = out_of_sight * smoothstep(1, 0, game.lid) + rattle(game)
  pass.draw_quads(
    gpu.Buffer.of([center]),
    :premultiplied,
    at => Quad.square(at, lid_radius + 120),
    (pixel, at) => color_at(pixel.position_2d() - at, blur),
  )
}

fn rattle(game: Game) -> Vec2 {
  if game.phase != :stirring { return Vec2.zero() }
  turns = game.phase_seconds / rattle_seconds
  direction(floor(turns) * 2.4) * (sin(fract(turns) * 19) * exp(fract(turns) * -3.5) * 30)
}

// It's a shallow dome with two raised rings, a rolled edge and a knob of brushed steel.
fn color_at(at: Vec2, blur: F32) -> Rgba {
  radius = at.length()
  tilt = radius / lid_radius * 0.3
    + ridge(radius - 480)
    + ridge(radius - 780)
    + smoothstep(1010, lid_radius, radius) * 0.6
  knob_shadow = smoothstep(250, 130, (at - vec2(35, 50)).length())
  brushing = 0.8 + cos(at.y.atan2(at.x + 0.001) * 2 - 1.8) * 0.2
  knob = light.shade(steel * brushing, leaning(at, smoothstep(125, 170, radius)), 0.8)

  shadow = black.with_alpha(
    smoothstep(lid_radius + 60, lid_radius - 30, (at - vec2(20, 28)).length()) * 0.7
  )
  dome = paint(
    shadow,
    enamel(at, at, tilt) * (1 - knob_shadow * 0.7),
    coverage(radius - lid_radius, blur),
  )
  paint(dome, knob, coverage(radius - 165, blur))
}

fn ridge(distance: F32) -> F32 { distance / 22 * smoothstep(38, 0, abs(distance)) }
