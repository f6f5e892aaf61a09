// Ways to lay pieces out, from which the pictures are composed.
import math { tau }
import shading { Vec2, direction, random, sqrt, vec2 }
import ./ingredients { Ingredient }
import ./pieces { Piece }

// Pieces that would reach beyond this are left out, so a design can spill over the edge freely.
const plate_radius = 975

// Turning by this much each time spreads pieces evenly, like the seeds of a sunflower.
const golden_angle = 2.39996

pub type Plate { pub readonly pieces: List<Piece> }

pub fn Plate.new() -> Plate { Plate { pieces: [] } }

// Without an `angle`, the piece falls any way round.
pub fn Plate.put(edit self, ingredient: Ingredient, at: Vec2, scale: F32 = 1, angle: F32? = none) {
  (seed, spin) = (random(2 * @pieces.size), random(2 * @pieces.size + 1))
  size = ingredient.size * scale * (0.96 + seed * 0.08)
  if at.length() + size > plate_radius { return }
  facing = direction(if angle is some(chosen) { chosen + (spin - 0.5) * 0.16 } else { spin * tau })
  @pieces.push(Piece { ingredient, at, facing, size, seed })
}

// Spaces pieces along `path`, as its argument goes from 0 to 1. Each faces along it, plus `slant`.
pub fn Plate.trail(
  edit self,
  ingredient: Ingredient,
  count: Int,
  path: fn(F32) -> Vec2,
  scale: F32 = 1,
  slant: F32 = 0,
) {
  for k in 0..count {
    t = F32(k) / F32(max(count - 1, 1))
    ahead = path(t + 0.001) - path(t)
    @put(ingredient, path(t), scale: scale, angle: ahead.y.atan2(ahead.x) + slant)
  }
}

pub fn Plate.line(
  edit self,
  ingredient: Ingredient,
  count: Int,
  from: Vec2,
  to: Vec2,
  scale: F32 = 1,
  slant: F32 = 0,
) {
  @trail(ingredient, count, t => from.mix(to, t), scale: scale, slant: slant)
}

// The pieces face outward. The first is at the top, or `shift` places round from there.
pub fn Plate.ring(
  edit self,
  ingredient: Ingredient,
  count: Int,
  center: Vec2,
  radius: F32,
  scale: F32 = 1,
  shift: F32 = 0,
) {
  for k in 0..count {
    angle = tau * ((F32(k) + shift) / F32(count) - 0.25)
    @put(ingredient, center + direction(angle) * radius, scale: scale, angle: angle)
  }
}

// Fills a circle with pieces that just about touch.
pub fn Plate.heap(edit self, ingredient: Ingredient, center: Vec2, radius: F32, scale: F32 = 1) {
  for offset in spiral(ingredient, radius, scale) {
    @put(ingredient, center + offset, scale: scale)
  }
}

// The same for any shape.
pub fn Plate.fill(edit self, ingredient: Ingredient, is_inside: fn(Vec2) -> Bool, scale: F32 = 1) {
  for at in spiral(ingredient, plate_radius, scale) {
    if is_inside(at) { @put(ingredient, at, scale: scale) }
  }
}

fn spiral(ingredient: Ingredient, radius: F32, scale: F32) -> List<Vec2> {
  // Rice is slender, so it packs closer than its length suggests.
  spread = ingredient.size * scale * (if ingredient == :rice { 0.64 } else { 1.1 })
  count = (radius / spread).powi(2).to_int_clamped(1, 10_000)
  List.filled_by(count, k => direction(F32(k) * golden_angle) * (spread * sqrt(F32(k) + 0.5)))
}
