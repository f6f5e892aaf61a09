// Draws the paddles. Each is a wooden crank on a brass hub, with a dial to show how far it reaches.
// They're slender, so that the streaks can be read through them.
import gpu
import graphics { RenderPass }
import math { tau }
import shading {
  Quad, Rgb, Rgba, Vec2, abs, black, direction, noise, round, smoothstep, srgb, transparent, vec2,
  white,
}
import ../food/light
import ../play/crank { notch_angle }
import ../play/game { Game }
import ../play/knobs { Knob }
import ./shapes { coverage, from_segment, leaning, paint }

pub const arm_length = 175
const knob_radius = 40
const beech = srgb(0xdcae72)
const brass = srgb(0xd9a93c)

// `angle` is the direction of the knob. `glow` is 1 for the chosen paddle, and 0 for the others.
data Handle { hub: Vec2, radius: F32, angle: F32, color: Rgb, glow: F32 }

pub fn draw(edit pass: RenderPass, game: Game, blur: F32) {
  opacity = smoothstep(0.6, 0, game.crispness)
  if opacity == 0 { return }
  handles = gpu.Buffer.of(
    List.filled_by(game.controls.cranks.size, paddle_number => Handle(game, paddle_number))
  )
  pass.draw_quads(
    handles,
    :premultiplied,
    handle => Quad.square(handle.hub, handle.radius + 40),
    (pixel, handle) => handle.dial(pixel.position_2d() - handle.hub, blur) * opacity,
  )
  pass.draw_quads(
    handles,
    :premultiplied,
    handle => Quad.square(handle.hub, arm_length + 100),
    (pixel, handle) => handle.crank(pixel.position_2d() - handle.hub, blur) * opacity,
  )
}

fn Handle.new(game: Game, paddle_number: Int) -> Handle {
  crank = game.controls.cranks[paddle_number]
  Handle {
    hub: crank.hub(),
    radius: F32(crank.paddle.radius),
    angle: crank.angle * notch_angle - tau / 4,
    color: Knob.all[paddle_number].color,
    glow: if paddle_number == game.controls.chosen { 1 } else { 0 },
  }
}

// The distance to the nearest notch on the rim. Here and below, `at` is measured from the hub.
fn Handle.to_notch(self, at: Vec2) -> F32 {
  (at - direction(round(at.y.atan2(at.x) / notch_angle) * notch_angle) * @radius).length()
}

// The rim is an unbroken line with a stud at each notch, edged in black so that it shows on any
// food. It's never thinner than a pixel. The chosen paddle's is bolder, and has a bead that runs
// round it.
fn Handle.dial(self, at: Vec2, blur: F32) -> Rgba {
  from_rim = abs(at.length() - @radius)
  if from_rim > 40 { return transparent }
  line = from_rim - max(3.4, blur * 0.9) * (1 + @glow * 0.9)
  studded = min(line, @to_notch(at) - 8 - @glow * 5)
  bead = (at - direction(@angle) * @radius).length() - 21
  outside = if @glow > 0 { min(studded, bead) } else { studded }
  outline = black.with_alpha(coverage(outside - max(6.5, blur * 1.5), blur))
  paint(outline, @color.mix(white, coverage(bead + 10, blur) * @glow), coverage(outside, blur))
}

fn Handle.knob(self) -> Vec2 { direction(@angle) * arm_length }

// The way to a place from the middle of the nearest wood, which is the arm or the wheel that it's
// on.
fn Handle.from_wood(self, at: Vec2) -> Vec2 {
  from_arm = from_segment(at, @knob() * -0.3, @knob())
  from_wheel = (at - at.normalize_or_zero() * 62) * 1.6
  if from_arm.length() < from_wheel.length() { from_arm } else { from_wheel }
}

fn Handle.crank(self, at: Vec2, blur: F32) -> Rgba {
  shaded = at - vec2(8, 12)
  shadow = min(@from_wood(shaded).length() - 17, (shaded - @knob()).length() - knob_radius)
  grain = noise(at.rotate(direction(-@angle)) / vec2(70, 5) + 50)
  var color = black.with_alpha(smoothstep(26, -6, shadow) * 0.85)
  color = with_rounded(color, @from_wood(at), 17, beech * (0.7 + grain * 0.3), 0.15, blur)
  color = with_rounded(color, at, 30, brass, 1, blur)
  with_rounded(color, at - @knob(), knob_radius + @glow * 6, @color, 1, blur)
}

// Paints a ball or a rod, given the `offset` from its middle.
fn with_rounded(under: Rgba, offset: Vec2, radius: F32, color: Rgb, gloss: F32, blur: F32) -> Rgba {
  outside = offset.length() - radius
  lit = light.shade(color, leaning(offset, offset.length() / radius), gloss)
  paint(paint(under, black, smoothstep(5, 0, outside) * 0.6), lit, coverage(outside, blur))
}
