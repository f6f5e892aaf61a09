// The gravy that everything floats in.
import gpu
import graphics { Fragment, RenderPass, Texture }
import shading {
  Quad, log2, Rgb, Vec2, Vec3, direction, floor, fract, noise, smoothstep, srgb, vec2,
}
import ./flow { Swirl }
import ./shapes { coverage }
import ../food/light
import ./crockery { broth_radius }

const deep = srgb(0x421a0a)
const golden = srgb(0x823c12)

// Fills the pot with gravy, and lays the `food` layer on it.
pub fn draw(
  edit pass: RenderPass,
  food: Texture,
  way_back: gpu.Buffer<Swirl>,
  blur: F32,
  time: F32,
) {
  pass.draw_quads(
    gpu.Buffer.of([Quad.square(Vec2.zero(), broth_radius + 10)]),
    :alpha,
    quad => quad,
    (pixel, _) => {
      at = pixel.position_2d()
      richness = marbling(flow.origin(way_back, at))
      slope = pixel.derivative(_ => richness) / blur
      stew = with_food(color_at(at, richness, slope, time), food, pixel, blur)
      wall_shadow = smoothstep(930, 1060, (at - vec2(35, 50)).length())
      (stew * (1 - wall_shadow * 0.6)).with_alpha(coverage(at.length() - broth_radius, blur))
    },
  )
}

// The food shades the gravy beside it, and a little of its color seeps in.
fn with_food(gravy: Rgb, food: Texture, pixel: Fragment, blur: F32) -> Rgb {
  toward_lamp =
    (vec2(pixel.x, pixel.y) - vec2(5, 8) / blur) / vec2(F32(food.width), F32(food.height))
  nearby = food.sample(toward_lamp, mip_level: max(log2(14 / blur), 0))
  above = food.load(pixel.column(), pixel.row())
  (gravy * (1 - nearby.a * 0.85) + nearby.rgb() * 0.06) * (1 - above.a) + above.rgb()
}

// How rich the gravy is at a place, from 0 to 1.
fn marbling(at: Vec2) -> F32 {
  noise(at / 190 + 20) * 0.62 + noise(at.rotate(direction(0.7)) / 70 + 40) * 0.38
}

// Rich gravy stands a little higher, so `slope` is how quickly the marbling changes.
fn color_at(at: Vec2, richness: F32, slope: Vec2, time: F32) -> Rgb {
  meniscus = at / broth_radius * smoothstep(broth_radius - 30, broth_radius, at.length())
  ridges = slope * (16 / (1 + slope.length() * 34))
  normal = Vec3.of(bubble(at, time) - ridges - meniscus * 0.7, 1).normalize_or_zero()
  light.shade(deep.mix(golden, richness), normal, 0.1)
}

// The pot simmers. Each square of a grid has a bubble that slowly swells, and bursts into a ripple.
// This returns how that tilts the surface.
fn bubble(at: Vec2, time: F32) -> Vec2 {
  square = (at / 230).map(floor)
  clock = time * 0.11 + noise(square * 5 + 60) * 9
  age = fract(clock)
  spot = vec2(noise(square * 3 + floor(clock)), noise(square * 7 - floor(clock))) * 0.5 + 0.25
  offset = at - (square + spot) * 230

  size = 1 + smoothstep(0.4, 0.86, age) * 19
  dome = smoothstep(size, size - 2, offset.length()) * smoothstep(0.87, 0.86, age)
  spread = smoothstep(0.86, 1, age)
  ripple =
    smoothstep(9, 0, (offset.length() - 20 - spread * 28).abs()) * smoothstep(0.86, 0.87, age)
  offset / size * dome + offset.normalize_or_zero() * (ripple * (1 - spread) * 0.5)
}
