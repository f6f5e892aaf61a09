// The pictures on the menu. The pot's center is (0, 0), its radius is 1000, and y runs down.
import math { pi, tau }
import shading { Vec2, abs, cos, direction, sin, vec2 }
import ./plating { Plate }

const center = vec2(0, 0)

pub fn three_heaps(edit plate: Plate) {
  plate.fill(:rice, at => is_in_third(at, pi / 2, 40))
  plate.fill(:pea, at => is_in_third(at, pi / 2 - tau / 3, 50))
  plate.fill(:carrot, at => is_in_third(at, pi / 2 + tau / 3, 85), scale: 0.95)
  plate.ring(:basil, 3, center, 105)
}

// Whether a place is in the third of the pot that lies toward `angle`, and `margin` from the
// others.
fn is_in_third(at: Vec2, angle: F32, margin: F32) -> Bool {
  at.dot(direction(angle - pi / 6)) > margin and at.dot(direction(angle + pi / 6)) > margin
}
