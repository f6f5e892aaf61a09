// Pictures that are patterns. The pot's center is (0, 0), its radius is 1000, and y runs down.
import math { pi, tau }
import random
import shading { Vec2, abs, cos, direction, sin, vec2 }
import ./ingredients { Ingredient }
import ./plating { Plate }

const center = vec2(0, 0)

pub fn three_heaps(edit plate: Plate) {
  plate.fill(:rice, at => is_in_third(at, pi / 2, 40))
  plate.fill(:pea, at => is_in_third(at, pi / 2 - tau / 3, 50))
  plate.fill(:carrot, at => is_in_third(at, pi / 2 + tau / 3, 85), scale: 0.95)
  plate.ring(:basil, 3, center, 105)
}

// Whether a place is in the third of the pot that lies toward `angle`, and `margin` from the
// others.
fn is_in_third(at: Vec2, angle: F32, margin: F32) -> Bool {
  at.dot(direction(angle - pi / 6)) > margin and at.dot(direction(angle + pi / 6)) > margin
}

pub fn sunflower(edit plate: Plate) {
  plate.ring(:pea, 80, center, 932)
  plate.fill(:rice, at => 690 < at.length() < 865)
  plate.ring(:basil, 14, center, 690, scale: 1.6)
  plate.ring(:baton, 14, center, 640, scale: 1.5, shift: 0.5)
  plate.ring(:carrot, 14, center, 450, scale: 1.15)
  plate.ring(:corn, 34, center, 315)
  plate.ring(:corn, 27, center, 252)
  plate.heap(:pea, center, 215, scale: 0.85)
}

pub fn garden_rows(edit plate: Plate) {
  for side in [F32(-1), F32(1)] {
    row(edit plate, :carrot, 11, side * 255)
    row(edit plate, :pea, 27, side * 395)
    row(edit plate, :baton, 29, side * 560)
    row(edit plate, :pea, 27, side * 725)
  }

  row(edit plate, :tomato, 11, 0)
  plate.fill(:rice, at => 100 < abs(at.y) < 150 or abs(at.y) > 795)
}

fn row(edit plate: Plate, ingredient: Ingredient, count: Int, y: F32) {
  plate.line(ingredient, count, vec2(-880, y), vec2(880, y), slant: pi / 2)
}

pub fn patchwork(edit plate: Plate) {
  plate.fill(:rice, at => abs(sin(at.x * pi / 480)) > 0.97 or abs(sin(at.y * pi / 480)) > 0.97)
  for k in 0..25 {
    middle = vec2(F32(k % 5 - 2), F32(k / 5 - 2)) * 480
    if k % 2 == 0 {
      plate.ring(:carrot, 4, middle, 140, shift: 0.5)
      plate.put(:olive, middle)
    } else {
      for y in -2..=2 {
        offset = F32(y) * 74
        plate.line(:pea, 5, middle + vec2(-148, offset), middle + vec2(148, offset))
      }

      plate.put(:beet, middle, scale: 1.15)
    }
  }
}

// A rose window, whose ingredients and number of petals are chosen by `seed`.
pub fn rosette(edit plate: Plate, seed: Int) {
  var rng = random.new(seed)
  var slices: List<Ingredient> = [:carrot, if rng.chance(0.5) { :tomato } else { :beet }]
  var grains: List<Ingredient> = [:pea, :rice, :corn]
  var spokes: List<Ingredient> = [:basil, :baton, :mushroom]
  rng.shuffle(edit slices)
  rng.shuffle(edit grains)
  rng.shuffle(edit spokes)

  petals = rng.between(5, 7)
  size = 1400 / F32(petals)
  plate.fill(grains[2], at => at.length() > 875)
  plate.ring(spokes[0], petals, center, 800, scale: 1.2, shift: 0.5)
  plate.ring(spokes[1], petals, center, 400, scale: 1.2, shift: 0.5)
  for k in 0..petals {
    middle = direction(tau * (F32(k) / F32(petals) - 0.25)) * (850 - size)
    medallion(edit plate, middle, size, grains[0], slices[0], grains[1])
  }

  medallion(edit plate, center, 290, grains[1], slices[1], grains[2])
}

fn medallion(
  edit plate: Plate,
  middle: Vec2,
  radius: F32,
  border: Ingredient,
  slice: Ingredient,
  heart: Ingredient,
) {
  count = (radius / (if border == :rice { 5.5 } else { 12.5 })).to_int_clamped()
  plate.ring(border, count, middle, radius - 33)
  plate.ring(slice, 6, middle, (radius - 66) * 0.65, scale: (radius - 66) / 240)
  plate.heap(heart, middle, (radius - 66) * 0.33, scale: 0.8)
}
