// What a paddle does to one speck. The stew near the hub turns with the paddle, the stew at the rim
// stays still, and the rings between them lag more and more, which is what draws out the streaks.
import ./lattice { Point, pot_radius }
import ./rings { Rings, reach, ring_of, rings_have_enough_seats, short_slides_move, slides_add_up }

pub const notches_per_circle = 12

// A paddle has to fit inside the pot.
pub data Paddle { hub: Point, radius: Int }
  where 0 < radius <= reach
    and hub.is_in_pot()
    and hub.length_squared() <= (pot_radius - radius) * (pot_radius - radius)

// Positive notches are clockwise. The limit only keeps the arithmetic from overflowing, and would
// take years of winding to reach.
pub type Notches = Int where -2_000_000_000 <= it <= 2_000_000_000

pub data Turn { paddle: Paddle, notches: Notches }

pub fn Turn.reversed(self) -> Turn { Turn { ..self, notches: -@notches } }

pub fn Paddle.covers(self, speck: Point) -> Bool {
  speck.is_in_pot() and speck.offset_from(@hub).length_squared() < @radius * @radius
}

pub fn Paddle.overlaps(self, other: Paddle) -> Bool {
  span = @radius + other.radius
  @hub.offset_from(other.hub).length_squared() < span * span
}

// How many seats a ring moves for each notch: a twelfth of them at the hub, and none at the rim. It
// falls off fastest at the rim, so a turn leaves a crease there, which later turns bend. That's the
// player's best clue to their order.
fn Paddle.stride(self, ring: Int, rings: Rings) -> Int {
  proved require 0 < ring < @radius
  claim never panics
  claim 0 <= result <= 1_000_000

  thousandths = 1000 - 1000 * ring * ring / (@radius * @radius)
  (rings.seat_count(ring) * thousandths / notches_per_circle + 500) / 1000
}

// Where this turn takes a speck.
pub fn Turn.carry(self, speck: Point, rings: Rings) -> Point {
  claim never panics
  claim if @notches == 0 or not @paddle.covers(speck) { result == speck }
  claim @paddle.covers(result) == @paddle.covers(speck)

  if not @paddle.covers(speck) or speck == @paddle.hub { return speck }
  offset = speck.offset_from(@paddle.hub)
  slid = rings.slide(offset, @paddle.stride(ring_of(offset), rings) * @notches)
  proof lattice.triangle_inequality(slid, @paddle.radius, @paddle.hub, pot_radius - @paddle.radius)
  @paddle.hub.moved_by(slid)
}

// Turning a paddle forward and back by the same amount returns a speck to exactly where it was.
pub proof fn turning_back_undoes(turn: Turn, speck: Point, rings: Rings) {
  claim turn.reversed().carry(turn.carry(speck, rings), rings) == speck

  turns_add_up(turn, turn.reversed(), Turn { ..turn, notches: 0 }, speck, rings)
}

// A turn of up to seven notches, which is the most that's ever hidden, moves every speck under its
// paddle except one that's right on the hub.
pub proof fn turning_moves_specks(turn: Turn, speck: Point, rings: Rings) {
  require 1 <= turn.notches.abs() <= 7 and speck.is_in_pot() and speck != turn.paddle.hub
  require speck.offset_from(turn.paddle.hub).length_squared()
    < turn.paddle.radius * turn.paddle.radius
  claim turn.carry(speck, rings) != speck

  offset = speck.offset_from(turn.paddle.hub)
  stride_is_a_small_step(turn.paddle, ring_of(offset), rings)
  short_slides_move(rings, offset, turn.paddle.stride(ring_of(offset), rings) * turn.notches)
}

proof fn stride_is_a_small_step(paddle: Paddle, ring: Int, rings: Rings) {
  require 0 < ring < paddle.radius
  claim 0 < 7 * paddle.stride(ring, rings) < rings.seat_count(ring)

  rings_have_enough_seats(rings, ring)
  thousandths = 1000 - 1000 * ring * ring / (paddle.radius * paddle.radius)
  grip_is_enough(ring, paddle.radius, thousandths)
}

// Near the hub a ring has few seats, and near the rim it has little grip, but never both.
proof fn grip_is_enough(ring: Int, radius: Int, thousandths: Int) {
  require 0 < ring < radius and thousandths == 1000 - 1000 * ring * ring / (radius * radius)
  claim 0 < thousandths <= 1000 and (ring + 1) * thousandths >= 1500

  // This is the same bound, without the rounding.
  prove 2 * (ring + 1) * (radius - ring) * (radius + ring) >= 3 * radius * radius
}

// It makes no difference how a winding is broken up, or how much the hand wavers on the way.
pub proof fn turns_add_up(first: Turn, second: Turn, both: Turn, speck: Point, rings: Rings) {
  require first.paddle == both.paddle and second.paddle == both.paddle
  require both.notches == first.notches + second.notches
  claim second.carry(first.carry(speck, rings), rings) == both.carry(speck, rings)

  if both.paddle.covers(speck) and speck != both.paddle.hub {
    offset = speck.offset_from(both.paddle.hub)
    stride = both.paddle.stride(ring_of(offset), rings)
    slides_add_up(
      rings,
      offset,
      stride * first.notches,
      stride * second.notches,
      stride * both.notches,
    )
  }
}

// Paddles that don't overlap can be turned in either order.
pub proof fn apart_turns_commute(a: Turn, b: Turn, speck: Point, rings: Rings) {
  require not a.paddle.overlaps(b.paddle)
  claim a.carry(b.carry(speck, rings), rings) == b.carry(a.carry(speck, rings), rings)

  share_no_speck(a.paddle, b.paddle, speck)
  share_no_speck(a.paddle, b.paddle, a.carry(speck, rings))
  share_no_speck(a.paddle, b.paddle, b.carry(speck, rings))
}

proof fn share_no_speck(a: Paddle, b: Paddle, speck: Point) {
  require not a.overlaps(b)
  claim not (a.covers(speck) and b.covers(speck))

  if a.covers(speck) and b.covers(speck) {
    lattice.triangle_inequality(
      a.hub.offset_from(speck),
      a.radius,
      speck.offset_from(b.hub),
      b.radius,
    )
  }
}
