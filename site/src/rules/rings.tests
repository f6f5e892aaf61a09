import math { tau }

test "the first ring is the hub's eight neighbors, in clockwise order" {
  rings = Rings()
  visited = List.filled_by(9, seats => rings.slide(Point { x: 1, y: 0 }, seats))
  expect visited.map(point => (point.x, point.y))
    == [(1, 0), (1, 1), (0, 1), (-1, 1), (-1, 0), (-1, -1), (0, -1), (1, -1), (1, 0)]
}

test "on every ring, a slide lands within a few units of a true rotation" {
  rings = Rings()
  for ring in 1..reach {
    for seats in 0..rings.seat_count(ring) by 7 {
      angle = tau * F64(seats) / F64(rings.seat_count(ring))
      slid = rings.slide(Point { x: ring, y: 0 }, seats)
      miss = (F64(slid.x) - F64(ring) * angle.cos()).hypot(F64(slid.y) - F64(ring) * angle.sin())
      expect miss < 10.0
    }
  }
}
