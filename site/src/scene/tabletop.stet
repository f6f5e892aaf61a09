// The walnut table, and the checked cloth that the pot stands on.
import shading { Rgb, Vec2, abs, direction, floor, fract, noise, sin, smoothstep, srgb, vec2 }
import ./shapes { coverage }

const dark_wood = srgb(0x2a1810)
const light_wood = srgb(0x55341f)
const plank_width = 470

const linen = srgb(0xe8dcc4)
const dye = srgb(0xb0302a)

pub fn color_at(at: Vec2, blur: F32) -> Rgb {
  // The cloth lies askew, and isn't quite flat.
  rumple = vec2(noise(at / 380), noise(at / 380 + 9))
  on_cloth = (at - vec2(480, 330)).rotate(direction(0.3)) + rumple * 36
  outside = max(abs(on_cloth.x), abs(on_cloth.y)) - 1060

  table = wood(at) * (1 - smoothstep(45, -10, outside) * 0.6)
  lamplight = 1.1 / (1 + (at - vec2(-200, -300)).length_squared() / 3_500_000)
  table.mix(cloth(on_cloth, outside), coverage(outside, blur)) * lamplight
}

fn wood(at: Vec2) -> Rgb {
  across = at.y / plank_width + 0.3
  along = at.x + floor(across) * 3700
  wander = noise(vec2(along / 900, at.y / 170)) * 90
  grain = noise(vec2(along / 1400, (at.y + wander) / 22)) * 0.5
    + noise(vec2(along / 160, (at.y + wander) / 6)) * 0.25
    + noise(vec2(floor(across) * 7, 0.5)) * 0.35
  seam = smoothstep(0.486, 0.498, abs(fract(across) - 0.5))
  dark_wood.mix(light_wood, grain) * (1 - seam * 0.6)
}

fn cloth(at: Vec2, outside: F32) -> Rgb {
  stripes = (at / 27).map(x => smoothstep(-0.12, 0.12, sin(x)))
  threads = noise(at / vec2(4, 30)) + noise(at / vec2(30, 4))
  folds = noise(at / vec2(260, 700))
  hem = smoothstep(7, 0, abs(outside + 34))
  dyed = 1 - (1 - stripes.x * 0.72) * (1 - stripes.y * 0.72) + stripes.x * stripes.y * 0.07
  linen.mix(dye, dyed) * (0.72 + threads * 0.1 + folds * 0.25 - hem * 0.2)
}
