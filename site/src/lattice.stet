// The whole-number positions that a speck can have. x runs right, and y runs down.

// The pot is centered on (0, 0).
pub const pot_radius = 1000

pub data Point { x: Int, y: Int }

pub fn Point.offset_from(self, origin: Point) -> Point {
  Point { x: @x - origin.x, y: @y - origin.y }
}

pub fn Point.moved_by(self, offset: Point) -> Point { Point { x: @x + offset.x, y: @y + offset.y } }

pub fn Point.length_squared(self) -> Int { @x * @x + @y * @y }

// Whether it's less than `radius` from `center`.
pub fn Point.is_within(self, radius: Int, center: Point) -> Bool {
  @offset_from(center).length_squared() < radius * radius
}

// The quarters around (0, 0), counted clockwise from the one at the lower right.
pub type Quarter = Int where 0 <= it < 4

// Each quarter includes the axis that it starts from, so every point but (0, 0) is in just one.
pub fn Point.quarter(self) -> Quarter {
  if @x > 0 and @y >= 0 { return 0 }
  if @y > 0 { return 1 }
  if @x < 0 { 2 } else { 3 }
}

// Turns it clockwise about (0, 0).
pub fn Point.rotated(self, quarters: Quarter) -> Point {
  match quarters {
    0 => self
    1 => Point { x: -@y, y: @x }
    2 => Point { x: -@x, y: -@y }
    else => Point { x: @y, y: -@x }
  }
}

// The matching point in the first quarter.
pub fn Point.folded(self) -> Point { @rotated((4 - @quarter()) % 4) }
