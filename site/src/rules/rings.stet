// A rotation that loses nothing.
//
// Rotating a point by sines and rounding it would sometimes put two specks in one place, and then
// nothing could part them. So the points around a hub are sorted into rings, one unit wide, and
// each ring's points are numbered clockwise, like the seats at a round table. To turn a ring is to
// move everyone along by some number of seats.
import ./lattice { Point }

// Rings are numbered from 1 up to this, which is therefore the radius of the largest paddle.
pub const reach = 680

pub fn ring_of(offset: Point) -> Int { offset.length_squared().isqrt() }

// The four quarters are alike, so only the first is stored. Its points, or cells, are numbered in
// rows from right to left, which is the order in which every ring passes through them.
const cell_count = reach * reach

type Cell = Int where 0 <= it < cell_count

fn cell_of(folded: Point) -> Cell { folded.y * reach + (reach - folded.x) }

fn point_of(cell: Cell) -> Point { Point { x: reach - cell % reach, y: cell / reach } }

// `arcs` has the cells of each ring, and `ranks` says where each cell comes in its arc.
pub type Rings { arcs: List<List<Cell>>, ranks: List<Size> }
  claim @arcs.size == 2 * reach and @ranks.size == cell_count
  claim every arc in @arcs { arc.size <= cell_count }
  claim has_every_cell(@arcs, @ranks) and has_no_strays(@arcs, @ranks)

spec fn has_every_cell(arcs: [List<Cell>], ranks: [Size]) -> Bool {
  every cell in 0..ranks.size { arcs.get(ring_of(point_of(cell)))?.get(ranks[cell]) == cell }
}

spec fn has_no_strays(arcs: [List<Cell>], ranks: [Size]) -> Bool {
  every ring, arc in arcs {
    every rank, cell in arc { ring_of(point_of(cell)) == ring and ranks.get(cell) == rank }
  }
}

pub fn Rings.new() -> Rings {
  var arcs = List.filled(2 * reach, List<Cell>()), ranks = List<Size>()
  for cell in 0..cell_count {
    invariant every arc in arcs { arc.size <= cell }

    ring = ring_of(point_of(cell))
    ranks.push(arcs[ring].size)
    arcs[ring].push(cell)
  }

  Rings { arcs, ranks }
}

pub fn Rings.seat_count(self, ring: Int) -> Int {
  claim 0 <= result <= 4 * cell_count

  4 * @arcs[ring].size
}

fn Rings.seat_of(self, offset: Point) -> Int {
  proved require 0 < ring_of(offset) < reach
  claim never panics
  claim 0 <= result < @seat_count(ring_of(offset))
  claim @offset_at(ring_of(offset), result) == offset

  proof folding_keeps_the_ring(offset)
  cell = cell_of(offset.folded())
  (arc, rank) = (@arcs[ring_of(offset)], @ranks[cell])
  prove rank < arc.size and arc[rank] == cell
  proof divides_back(offset.quarter(), rank, arc.size)
  offset.quarter() * arc.size + rank
}

fn Rings.offset_at(self, ring: Int, seat: Int) -> Point {
  proved require 0 < ring < reach and 0 <= seat < @seat_count(ring)
  claim never panics
  claim ring_of(result) == ring

  arc = @arcs[ring]
  point_of(arc[seat % arc.size]).rotated(seat / arc.size)
}

// Moves a point clockwise along its ring, or the other way if `seats` is negative.
pub fn Rings.slide(self, offset: Point, seats: Int) -> Point {
  proved require 0 < ring_of(offset) < reach
  claim never panics
  claim ring_of(result) == ring_of(offset)
  claim if seats == 0 { result == offset }

  ring = ring_of(offset)
  @offset_at(ring, seat_after(@seat_of(offset), seats, @seat_count(ring)))
}

fn seat_after(seat: Int, seats: Int, count: Int) -> Int { (seat + seats.floor_mod(count)) % count }

pub proof fn slides_add_up(rings: Rings, offset: Point, first: Int, second: Int, both: Int) {
  require 0 < ring_of(offset) < reach and both == first + second
  claim rings.slide(rings.slide(offset, first), second) == rings.slide(offset, both)

  (ring, seat) = (ring_of(offset), rings.seat_of(offset))
  count = rings.seat_count(ring)
  seats_are_distinct(rings, ring, seat_after(seat, first, count))
  seats_add_up(seat, first, second, count)
}

// A slide of less than a whole circle ends somewhere else.
pub proof fn short_slides_move(rings: Rings, offset: Point, seats: Int) {
  require 0 < ring_of(offset) < reach
  require seats != 0
    and -rings.seat_count(ring_of(offset)) < seats < rings.seat_count(ring_of(offset))
  claim rings.slide(offset, seats) != offset
}

pub proof fn rings_have_enough_seats(rings: Rings, ring: Int) {
  require 0 < ring < reach
  claim rings.seat_count(ring) >= 4 * (ring + 1)

  // A quarter of a ring crosses every row from 0 to `ring`, and has a different seat in each.
  prove every y in 0..=ring { rings.arcs[ring].any(cell => cell / reach == y) } by {
    arc_crosses_row(rings, ring, y)
  }

  crossed = rings.arcs[ring].map(cell => cell / reach)
  pigeonhole(range_list(0, ring + 1), y => y, crossed)
}

proof fn arc_crosses_row(rings: Rings, ring: Int, y: Int) {
  require 0 < ring < reach and 0 <= y <= ring
  claim rings.arcs[ring].any(cell => cell / reach == y)

  // This is the row's last point that's short of the next ring.
  x = ((ring + 1) * (ring + 1) - 1 - y * y).isqrt()
  prove 0 < x <= ring
  point = Point { x, y }
  prove ring_of(point) == ring
  cell = cell_of(point)
  prove rings.arcs[ring].get(rings.ranks[cell]) == cell
}

proof fn seats_add_up(seat: Int, first: Int, second: Int, count: Int) {
  require 0 <= seat < count
  claim ((seat + first.floor_mod(count)) % count + second.floor_mod(count)) % count
    == (seat + (first + second).floor_mod(count)) % count
}

proof fn seats_are_distinct(rings: Rings, ring: Int, seat: Int) {
  require 0 < ring < reach and 0 <= seat < rings.seat_count(ring)
  claim rings.seat_of(rings.offset_at(ring, seat)) == seat
}

proof fn folding_keeps_the_ring(offset: Point) {
  require 0 < ring_of(offset) < reach
  claim ring_of(offset.folded()) == ring_of(offset)
  claim 0 < offset.folded().x < reach and 0 <= offset.folded().y < reach
  claim point_of(cell_of(offset.folded())) == offset.folded()
  claim offset.folded().rotated(offset.quarter()) == offset
}

proof fn divides_back(quotient: Int, remainder: Int, divisor: Int) {
  require quotient >= 0 and 0 <= remainder < divisor
  claim (quotient * divisor + remainder) / divisor == quotient
  claim (quotient * divisor + remainder) % divisor == remainder
}
