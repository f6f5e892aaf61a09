// The one lamp that lights everything, from above the top left of the table.
import shading { Rgb, Vec3, rgb, saturate, vec3 }

const toward_lamp = vec3(-0.42, -0.54, 0.73)

// A surface that faces this way mirrors the lamp to the viewer.
const halfway = vec3(-0.226, -0.29, 0.93)

const lamp_color = rgb(1, 0.95, 0.85)

pub fn shade(color: Rgb, normal: Vec3, gloss: F32) -> Rgb {
  highlight = saturate(normal.dot(halfway)).powi(64)
  color * (0.42 + 0.72 * saturate(normal.dot(toward_lamp))) + lamp_color * (highlight * gloss)
}
