// Small tools that the shaders share. A distance to an outline is negative inside it.
import shading { Rgb, Rgba, Vec2, Vec3, clamp, saturate, smoothstep, sqrt }

// How much of a pixel that's `blur` wide lies inside an outline.
pub fn coverage(distance: F32, blur: F32) -> F32 { smoothstep(blur, -blur, distance) }

// The way to a place from the nearest point of the line between `start` and `end`.
pub fn from_segment(at: Vec2, start: Vec2, end: Vec2) -> Vec2 {
  at - start.mix(end, saturate((at - start).dot(end - start) / (end - start).length_squared()))
}

// The normal of a surface that leans toward `outward`, from level at 0 to upright at 1.
pub fn leaning(outward: Vec2, tilt: F32) -> Vec3 {
  lean = clamp(tilt, -0.98, 0.98)
  Vec3.of(outward.normalize_or_zero() * lean, sqrt(1 - lean * lean))
}

// Paints over a premultiplied color.
pub fn paint(under: Rgba, color: Rgb, alpha: F32) -> Rgba { under.mix(color.opaque(), alpha) }
