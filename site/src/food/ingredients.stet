// What each ingredient looks like. The same functions color the specks on the CPU and the crisp
// vegetables on the GPU, so that the one snaps into the other.
//
// A place `p` on a piece is measured from its center, with x along its length from -1 to 1.
import shading { Rgb, Vec2, abs, cos, noise, smoothstep, srgb, vec2 }

// `size` is half of a usual piece's length, in the pot's units. `bevel` is how far in from its edge
// a piece is rounded, as a share of that.
pub table Ingredient | size: F32 | bevel: F32 | gloss: F32 | skin: Rgb      | flesh: Rgb {
  carrot             | 84        | 0.16       | 0.35       | srgb(0xf5690c) | srgb(0xffa838)
  baton              | 112       | 0.09       | 0.35       | srgb(0xf5690c) | srgb(0xff9a2a)
  pea                | 35        | 1.0        | 0.8        | srgb(0x58b524) | srgb(0xa2dc48)
  rice               | 33        | 0.38       | 0.3        | srgb(0xf1e2c4) | srgb(0xfffcf2)
  corn               | 31        | 0.7        | 0.7        | srgb(0xffc412) | srgb(0xffec96)
  tomato             | 80        | 0.2        | 0.8        | srgb(0xe32a1a) | srgb(0xff6a48)
  beet               | 84        | 0.16       | 0.5        | srgb(0xc4176a) | srgb(0xffb8d8)
  olive              | 44        | 0.33       | 1.0        | srgb(0x1c1420) | srgb(0x43304a)
  mushroom           | 88        | 0.13       | 0.2        | srgb(0xa87a50) | srgb(0xf2dfc0)
  basil              | 108       | 0.45       | 0.4        | srgb(0x1f8a3c) | srgb(0x7fd070)
}

// Roughly the distance to the piece's outline, which is negative inside it.
pub fn Ingredient.outside(self, p: Vec2) -> F32 {
  match self {
    :pea | :tomato => p.length() - 1
    :carrot | :beet => p.length() - 0.96 + cos(p.y * 3 + 1) * 0.025 + cos(p.x * 7) * 0.012
    :baton => rounded_box(p, vec2(1, 0.22), 0.08)
    :rice => rounded_box(p, vec2(1, 0.4), 0.4) + p.x * p.x * abs(p.y) * 0.25
    :corn => rounded_box(p, vec2(1, 0.8 + p.x * 0.14), 0.55)
    :olive => abs(p.length() - 0.67) - 0.33
    :mushroom => min(mushroom_cap(p), rounded_box(p + vec2(0.35, 0), vec2(0.6, 0.27), 0.14))
    :basil => vec2(p.x, abs(p.y) * (1 + p.x * 0.25) + 0.75).length() - 1.25
  }
}

fn rounded_box(p: Vec2, half: Vec2, corner: F32) -> F32 {
  beyond = p.abs() - half + corner
  beyond.max(Vec2.zero()).length() + min(max(beyond.x, beyond.y), 0) - corner
}

fn mushroom_cap(p: Vec2) -> F32 { vec2(max(p.x * 1.1, p.x * -3.2), p.y).length() - 1 }

// `seed` runs from 0 to 1, and makes each piece a little different.
pub fn Ingredient.color(self, p: Vec2, seed: F32) -> Rgb {
  (radius, angle) = (p.length(), p.y.atan2(p.x + 0.0001))
  grain = noise(p * vec2(2, 9) + seed * 90)
  paleness = match self {
    :carrot => carrot_core(radius, angle)
    :baton => grain
    :pea | :olive => seed * 0.8
    :rice => 0.4 + seed * 0.6
    :corn => smoothstep(0.1, -1, p.x)
    :tomato => smoothstep(0.95, 0.8, radius) * 0.6
    :beet => smoothstep(0, 1, cos(radius * 21 + grain * 1.5)) * smoothstep(0.9, 0.7, radius) * 0.7
    :mushroom => mushroom_flesh(p)
    :basil => leaf_veins(p) * 0.7 + seed * 0.15
  }

  color = @skin.mix(@flesh, paleness) * (0.94 + grain * 0.06)
  if self == :tomato { with_tomato_seeds(color, radius, angle) } else { color }
}

fn carrot_core(radius: F32, angle: F32) -> F32 {
  beyond_core = radius - 0.44 - cos(angle * 7) * 0.03
  rays = (cos(angle * 23) * 0.5 + 0.5) * smoothstep(0.95, 0.4, radius) * radius * 0.45
  smoothstep(0.1, 0, abs(beyond_core)) * 0.7 + smoothstep(0.02, -0.02, beyond_core) * 0.35 + rays
}

fn mushroom_flesh(p: Vec2) -> F32 {
  gills = smoothstep(0.33, 0.2, vec2(p.x * 1.7 + 0.05, abs(p.y) - 0.55).length())
  peel = smoothstep(-0.17, -0.07, mushroom_cap(p)) * smoothstep(-0.1, 0.05, p.x)
  1 - max(gills * 1.1, peel)
}

fn leaf_veins(p: Vec2) -> F32 {
  side_veins = smoothstep(0.85, 1, cos((p.x - abs(p.y) * 1.1) * 16)) * 0.5
  max(smoothstep(0.05, 0.01, abs(p.y)), side_veins)
}

const tomato_jelly = srgb(0xa8140c)
const tomato_seed = srgb(0xffcf60)

fn with_tomato_seeds(flesh: Rgb, radius: F32, angle: F32) -> Rgb {
  chamber = vec2((radius - 0.5) / 0.26, cos(angle * 2).powi(2) * 1.1).length()
  seed = vec2((radius - 0.52) / 0.11, cos(angle * 8) * 1.7).length()
  jelly = tomato_jelly.mix(tomato_seed, smoothstep(1, 0.7, seed))
  flesh.mix(jelly, smoothstep(1, 0.85, chamber))
}
