// Measures how sharply a stew is creased at a paddle's rim, from its specks and their homes alone.
//
// A paddle drags the stew just inside its rim, and leaves what's outside. So the picture's rows of
// specks, which were straight, have a kink where they cross the rim, until the turn is undone.
import math { tau }
import ../food/picture { speck_spacing }
import ../rules/lattice { Point }
import ../rules/paddles { Paddle }

// The rim is looked at in this many arcs, and this far to each side.
const arc_count = 36
const depth = 5 * speck_spacing

// The rows that run beside one arc of the rim, on one side of it. These are sums over their pairs
// of neighboring specks.
data Rows {
  pairs: Int = 0,
  along_by_outward: F64 = 0,
  outward_squared: F64 = 0,
  from_home: F64 = 0,
}

// How far they go along the rim for each step away from the hub, by least squares.
fn Rows.slant(self) -> F64? {
  if @outward_squared > 0.0 { @along_by_outward / @outward_squared } else { none }
}

// From 0 to 100. One notch makes about 50, and even a smooth stew has 10 or so, since the rim is
// curved. `specks` has each one's place now, in the order of `homes`.
pub fn sharpness(homes: [Point], specks: [Point], paddle: Paddle) -> Int {
  var inside = List.filled(arc_count, Rows {}), outside = List.filled(arc_count, Rows {})
  for k in 1..homes.size {
    if not is_near_rim(specks[k - 1], paddle) or not is_near_rim(specks[k], paddle) { continue }
    if homes[k].offset_from(homes[k - 1]) != (Point { x: speck_spacing, y: 0 }) { continue }
    if paddle.covers(specks[k - 1]) != paddle.covers(specks[k]) { continue }

    (a, b) = (specks[k - 1].offset_from(paddle.hub), specks[k].offset_from(paddle.hub))
    along = F64(a.x * b.y - a.y * b.x).atan2(F64(a.x * b.x + a.y * b.y)) * F64(paddle.radius)
    outward = length(b) - length(a)
    arc = arc_of(a)
    edit rows = if paddle.covers(specks[k]) { inside[arc] } else { outside[arc] }
    rows.pairs += 1
    rows.along_by_outward += along * outward
    rows.outward_squared += outward * outward
    rows.from_home += length(specks[k].offset_from(homes[k]))
  }

  var sum = 0.0, total_weight = 0.0
  for arc, rows in outside {
    (some(inner), some(outer)) = (inside[arc].slant(), rows.slant()) else continue
    kink = (inner - outer).abs()

    // Where the stew has lain still, the rim keeps the creases of this paddle's earlier turns. Stew
    // that other paddles have brought from afar has only the latest, so it counts for more.
    weight = 1.0 + rows.from_home / F64(rows.pairs)

    // However sharp one arc's kink is, it can't drown out the rest.
    sum += weight * kink / (1.0 + kink)
    total_weight += weight
  }

  (100.0 * sum / max(total_weight, 1.0)).round().to_int() else panic("the crease isn't a number")
}

fn is_near_rim(speck: Point, paddle: Paddle) -> Bool {
  (near, far) = (paddle.radius - depth, paddle.radius + depth)
  near * near < speck.offset_from(paddle.hub).length_squared() < far * far
}

fn arc_of(offset: Point) -> Int {
  share = F64(offset.y).atan2(F64(offset.x)) / tau + 0.5
  (share * F64(arc_count)).to_int_clamped(0, arc_count - 1)
}

fn length(offset: Point) -> F64 { F64(offset.length_squared()).sqrt() }
