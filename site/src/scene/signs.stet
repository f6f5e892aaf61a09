// What's drawn over the stew to guide the player: a hint's arrow, and a flash when a turn is found.
import gpu
import graphics { RenderPass }
import math { tau }
import shading {
  Quad, Rgba, Vec2, abs, black, direction, random, sin, smoothstep, srgb, vec2, white,
}
import ../play/crank { Crank, notch_angle }
import ../play/game { Game }
import ./handles { arm_length }
import ./shapes { coverage, from_segment, paint }

const gold = srgb(0xffe9a0)

// A chevron on the way that a knob should go, or the ring where it should stop.
data Mark { at: Vec2, forward: Vec2, size: F32, is_goal: Bool }

pub fn draw_hint(edit pass: RenderPass, game: Game, blur: F32, time: F32) {
  turn = game.hint() else return
  crank = game.controls.cranks[game.controls.number_of(turn.paddle)]
  pass.draw_quads(
    gpu.Buffer.of(marks(crank, turn.notches, time)),
    :premultiplied,
    mark => Quad.square(mark.at, 80),
    (pixel, mark) => mark.color_at(pixel.position_2d(), blur),
  )
}

// There's one for each notch, as far as there's room on the circle. A pulse runs along them.
fn marks(crank: Crank, notches: Int, time: F32) -> List<Mark> {
  List.filled_by(min(notches.abs(), 11), k => {
    outward = direction(F32(crank.notch + (k + 1) * notches.sign()) * notch_angle - tau / 4)
    Mark {
      at: crank.hub() + outward * arm_length,
      forward: outward.perpendicular() * F32(notches.sign()),
      size: 1 + sin(time * 5 - F32(k) * 0.9) * 0.12,
      is_goal: k + 1 == notches.abs(),
    }
  })
}

fn Mark.color_at(self, at: Vec2, blur: F32) -> Rgba {
  p = vec2((at - @at).dot(@forward), abs((at - @at).cross(@forward))) / @size
  from_line = if @is_goal {
    abs(p.length() - 34)
  } else {
    from_segment(p, vec2(11, 0), vec2(-8, 19)).length()
  }

  backing = black.with_alpha(coverage(p.length() - (if @is_goal { 48 } else { 37 }), blur) * 0.93)
  paint(backing, white, coverage(from_line - 6, blur))
}

const flash_seconds = 1.1
const sparkle_count = 90

data Sparkle { at: Vec2, radius: F32 }

// Sparkles fly off the rim of the paddle whose turn was last found.
pub fn draw_flash(edit pass: RenderPass, game: Game) {
  find = game.latest_find else return
  if find.seconds_ago >= flash_seconds { return }
  crank = game.controls.cranks[find.paddle_number]
  pass.draw_quads(
    gpu.Buffer.of(
      List.filled_by(sparkle_count, k => Sparkle(k, crank, find.seconds_ago / flash_seconds))
    ),
    :alpha,
    sparkle => Quad.square(sparkle.at, sparkle.radius),
    (pixel, _) => {
      p = (pixel.uv * 2 - 1).abs()
      gold.mix(white, smoothstep(0.3, 0, p.length()))
        .with_alpha(smoothstep(1, 0.8, p.x.sqrt() + p.y.sqrt()))
    },
  )
}

// `age` runs from 0 to 1.
fn Sparkle.new(index: Int, crank: Crank, age: F32) -> Sparkle {
  distance = F32(crank.paddle.radius) + age.sqrt() * (random(2 * index) * 190 - 50)
  Sparkle {
    at: crank.hub() + direction(tau * F32(index) / F32(sparkle_count)) * distance,
    radius: (25 + random(2 * index + 1) * 55) * smoothstep(0, 0.1, age) * (1 - age),
  }
}
