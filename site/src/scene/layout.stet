// Where things are in the window. The style sheet decides that, by leaving one empty box for the
// pot and another for the side plate, and the scene is drawn to fit them.
import shading { Camera2d, Vec2 }

// The pot's box has to hold this many units across, which allows for the rim and a little air.
const pot_span = 2260

// A rectangle in the page's pixels.
pub data Area { center: Vec2, size: Vec2 }

// Everything here is in the pot's units.
pub data Layout { camera: Camera2d, plate_center: Vec2, plate_radius: F32 }

pub fn Layout.new(canvas: Area, pot: Area, plate: Area) -> Layout {
  scale = pot_span / max(min(pot.size.x, pot.size.y), 1)
  Layout {
    camera: Camera2d {
      top_left: (canvas.center - canvas.size / 2 - pot.center) * scale,
      size: canvas.size * scale,
    },
    plate_center: (plate.center - pot.center) * scale,
    plate_radius: max(min(plate.size.x, plate.size.y), 1) * scale / 2,
  }
}

// `uv` runs from (0, 0) to (1, 1) across the canvas.
pub fn Layout.place(self, uv: Vec2) -> Vec2 { @camera.top_left + uv * @camera.size }

// How far to each side an edge is faded, so that it looks smooth in a picture this many pixels
// high.
pub fn Layout.blur(self, height: Int) -> F32 { @camera.size.y / F32(height) * 0.7 }
