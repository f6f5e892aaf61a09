// The enameled pot and the side plate. Each function paints one of them over what's `under` it.
import shading { Rgb, Vec2, abs, direction, noise, smoothstep, srgb, vec2 }
import ../food/light
import ./shapes { coverage, from_segment, leaning }

// The broth laps a little beyond the farthest that a speck can be.
pub const broth_radius = 1006

const wall_radius = 1052
const rim_radius = 1100

const blue_enamel = srgb(0x17707e)
const cream_enamel = srgb(0xf0e4c8)

// Shadows fall this way, for each unit of height.
const shadow_slant = vec2(0.5, 0.7)

pub fn pot(under: Rgb, at: Vec2, blur: F32) -> Rgb {
  shaded = at - shadow_slant * 90
  shadow = max(
    smoothstep(1230, 1020, shaded.length()),
    smoothstep(100, 0, from_handle(shaded).length()) * 0.7,
  )
  grip = from_handle(at)
  radius = at.length()
  rim = enamel(at, at, (radius - wall_radius) / (rim_radius - wall_radius) * 2 - 1)
  wall = light.shade(cream_enamel, leaning(at, -0.75), 0.3)
    * (0.35 + smoothstep(990, 1045, radius) * 0.55)
  (under * (1 - shadow * 0.8))
    .mix(
      enamel(at, grip, grip.length() / 40) * (0.4 + smoothstep(1090, 1170, radius) * 0.6),
      coverage(grip.length() - 40, blur),
    )
    .mix(rim, coverage(radius - rim_radius, blur))
    .mix(wall, coverage(radius - wall_radius, blur))
}

// The way to a place from the middle of the nearer handle's loop.
fn from_handle(at: Vec2) -> Vec2 {
  axis = direction(-0.6)
  base = axis * (if at.dot(axis) > 0 { 1085 } else { -1085 })
  from_slot = from_segment(at, base - axis.perpendicular() * 130, base + axis.perpendicular() * 130)
  from_slot - from_slot.normalize_or_zero() * 150
}

pub fn enamel(at: Vec2, outward: Vec2, tilt: F32) -> Rgb {
  fleck = smoothstep(0.84, 0.95, noise(at.rotate(direction(0.5)) / 6))
  light.shade(blue_enamel.mix(cream_enamel, fleck * 0.2), leaning(outward, tilt), 0.6)
}

// `at` is measured from the plate's center, as a share of its radius.
pub fn side_plate(under: Rgb, at: Vec2, blur: F32, sauce: Rgb) -> Rgb {
  radius = at.length()
  shadow = smoothstep(1.1, 0.92, (at - shadow_slant * 0.07).length())
  band = coverage(abs(radius - 0.945) - 0.012, blur)
  china = light.shade(
    cream_enamel.mix(blue_enamel, band),
    leaning(at, smoothstep(0.95, 1, radius) * 1.2 - 0.35),
    0.3,
  )
  (under * (1 - shadow * 0.7))
    .mix(china * 0.85, coverage(radius - 1, blur))
    .mix(sauce * (0.5 + smoothstep(0.88, 0.75, radius) * 0.5), coverage(radius - 0.86, blur))
}
