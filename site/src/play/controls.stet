// The pot's cranks, and the hand that winds them. Only the chosen crank can be between notches, so
// the order in which the paddles turned is never in doubt.
//
// A `paddle` is always a shape. A `paddle_number` is its place in the pot's order, counting from 0,
// which is its crank's and its knob's too, and is what's `chosen`.
import shading { Vec2 }
import ../rules/paddles { Paddle, Turn }
import ./crank { Crank }

// Where the hand is isn't kept, since the pot may move under it. `finished` has the turns of cranks
// that were still moving when another was chosen, until the next step reports them.
pub type Controls {
  pub readonly cranks: List<Crank>,
  pub readonly chosen: Int = 0,
  pub readonly is_held: Bool = false,
  finished: List<Turn> = [],
}
  claim every turn in @finished { @cranks.map(crank => crank.paddle).has(turn.paddle) }

pub spec fn Controls.paddles(self) -> [Paddle] { @cranks.map(crank => crank.paddle) }

// The cranks are at rest, with each knob where the `moves` have left it.
pub fn Controls.new(paddles: [Paddle], moves: [Turn] = [], chosen: Int = 0) -> Controls {
  cranks = paddles.map(paddle => {
    Crank(paddle, notch: moves.filter(move => move.paddle == paddle).sum(move => move.notches))
  })

  Controls { cranks, chosen }
}

pub fn Controls.crank(self) -> Crank { @cranks[@chosen] }

pub fn Controls.is_at_rest(self) -> Bool {
  not @is_held and @crank().is_at_rest() and @finished.is_empty()
}

// Where paddles overlap, a place belongs to the one whose hub is nearest.
pub fn Controls.number_at(self, at: Vec2) -> Int? {
  in_reach = @cranks.filter(crank => (at - crank.hub()).length() < F32(crank.paddle.radius))
  nearest = try in_reach.min_by(crank => (at - crank.hub()).length())
  @number_of(nearest.paddle)
}

pub fn Controls.number_of(self, paddle: Paddle) -> Int {
  @cranks.find_where(crank => crank.paddle == paddle) else panic("the pot has no such paddle")
}

pub fn Controls.choose(edit self, paddle_number: Int) {
  if paddle_number == @chosen { return }
  @finish()
  @chosen = paddle_number
}

// Lets go, and jumps to where the chosen crank would have settled.
pub fn Controls.finish(edit self) {
  @finished.push(@cranks[@chosen].finish())
  @is_held = false
}

pub fn Controls.grab(edit self, at: Vec2) {
  @choose(@number_at(at) else return)
  @is_held = true
}

pub fn Controls.drag(edit self, from: Vec2, to: Vec2) {
  if @is_held { @cranks[@chosen].drag(from, to) }
}

pub fn Controls.release(edit self) {
  @cranks[@chosen].release()
  @is_held = false
}

// Lets go, and stops at the notch that the crank is at.
pub fn Controls.halt(edit self) {
  @cranks[@chosen].halt()
  @is_held = false
}

// Starts a turn that needs no hand.
pub fn Controls.wind(edit self, turn: Turn) {
  @choose(@number_of(turn.paddle))
  @cranks[@chosen].wind(turn.notches)
}

// Returns the notches that have been passed since the last step, one by one and in order.
pub fn Controls.step(edit self, seconds: F32, top_speed: F32) -> List<Turn> {
  claim every turn in result { turn.notches.abs() == 1 and @paddles().has(turn.paddle) }
  claim @paddles() == old @paddles()

  turns = replace(edit @finished, []) + [@cranks[@chosen].step(seconds, top_speed)]
  turns.flat_map(turn => List.filled(turn.notches.abs(), Turn {
    ..turn,
    notches: turn.notches.sign(),
  }))
}
