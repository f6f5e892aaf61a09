// A picture, both as whole pieces and as the specks that they crumble into.
import shading { Rgb, Vec2, vec2 }
import ../rules/lattice { Point, pot_radius }
import ./pieces { Piece }

// Specks lie this far apart in rows, and every other row is shifted by half of that.
pub const speck_spacing = 8

const rows = 2 * pot_radius / speck_spacing

// Each speck has a home and a color. They're in rows from the top, each from left to right.
pub type Picture {
  pub readonly pieces: List<Piece>,
  pub readonly homes: List<Point>,
  pub readonly colors: List<Rgb>,
}
  claim every home in @homes { home.is_in_pot() }

// Later pieces lie on top of earlier ones.
pub fn Picture.new(take pieces: List<Piece>) -> Picture {
  var grid = List<Rgb?>.filled(rows * rows, none)
  for piece in reverse pieces { paint_under(edit grid, piece) }

  var homes = List<Point>(), colors = List<Rgb>()
  for k, cell in grid {
    home = grid_point(k % rows, k / rows)
    if cell is some(color) and home.is_in_pot() {
      homes.push(home)
      colors.push(color)
    }
  }

  Picture { pieces, homes, colors }
}

// Colors the cells that the piece covers, except those that are taken.
fn paint_under(edit grid: List<Rgb?>, piece: Piece) {
  (from, to) = (piece.at - piece.extent(), piece.at + piece.extent())
  for row in grid_line(from.y)..=grid_line(to.y) {
    for column in grid_line(from.x)..=grid_line(to.x) {
      at = position(grid_point(column, row))
      edit cell = grid[row * rows + column]
      if cell is none and piece.outside(at) < 0 { cell = piece.color_at(at) }
    }
  }
}

fn grid_line(coordinate: F32) -> Int {
  ((coordinate + F32(pot_radius)) / F32(speck_spacing)).to_int_clamped(0, rows - 1)
}

fn grid_point(column: Int, row: Int) -> Point {
  shift = row % 2 * speck_spacing / 2
  Point { x: column * speck_spacing + shift - pot_radius, y: row * speck_spacing - pot_radius }
}

pub fn position(point: Point) -> Vec2 { vec2(F32(point.x), F32(point.y)) }
