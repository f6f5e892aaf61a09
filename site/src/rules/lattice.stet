// The whole-number positions that a speck can have. x runs right, and y runs down.

// The pot is centered on (0, 0).
pub const pot_radius = 1000

pub data Point { x: Int, y: Int }

pub fn Point.offset_from(self, origin: Point) -> Point {
  Point { x: @x - origin.x, y: @y - origin.y }
}

pub fn Point.moved_by(self, offset: Point) -> Point { Point { x: @x + offset.x, y: @y + offset.y } }

pub fn Point.length_squared(self) -> Int { @x * @x + @y * @y }

pub fn Point.is_in_pot(self) -> Bool {
  -pot_radius < @x < pot_radius
    and -pot_radius < @y < pot_radius
    and @length_squared() < pot_radius * pot_radius
}

// The quarters around (0, 0), counted clockwise from the one at the lower right.
pub type Quarter = Int where 0 <= it < 4

// Each quarter includes the axis that it starts from, so every point but (0, 0) is in just one.
pub fn Point.quarter(self) -> Quarter {
  if @x > 0 and @y >= 0 { return 0 }
  if @y > 0 { return 1 }
  if @x < 0 { 2 } else { 3 }
}

// Turns it clockwise about (0, 0).
pub fn Point.rotated(self, quarters: Quarter) -> Point {
  match quarters {
    0 => self
    1 => Point { x: -@y, y: @x }
    2 => Point { x: -@x, y: -@y }
    else => Point { x: @y, y: -@x }
  }
}

// The matching point in the first quarter.
pub fn Point.folded(self) -> Point { @rotated((4 - @quarter()) % 4) }

// A step that's shorter than `first`, and one that's no longer than `second`, can't reach as far as
// the sum of the two.
pub proof fn triangle_inequality(a: Point, first: Int, b: Point, second: Int) {
  require first > 0 and a.x * a.x + a.y * a.y < first * first
  require second > 0 and b.x * b.x + b.y * b.y <= second * second
  claim (a.x + b.x) * (a.x + b.x) + (a.y + b.y) * (a.y + b.y) < (first + second) * (first + second)

  (dot, cross) = (a.x * b.x + a.y * b.y, a.x * b.y - a.y * b.x)
  (a_squared, b_squared) = (a.x * a.x + a.y * a.y, b.x * b.x + b.y * b.y)

  // This is Lagrange's identity, which limits the dot product.
  prove dot * dot + cross * cross == a_squared * b_squared
  products_keep_order(a_squared, first * first, b_squared, second * second)
  roots_keep_order(dot, cross, first * second)
}

proof fn roots_keep_order(side: Int, other_side: Int, limit: Int) {
  require limit >= 0 and side * side + other_side * other_side <= limit * limit
  claim side <= limit
}

proof fn products_keep_order(a: Int, more_than_a: Int, b: Int, more_than_b: Int) {
  require 0 <= a <= more_than_a and 0 <= b <= more_than_b
  claim a * b <= more_than_a * more_than_b
}
