// The sets of paddles that a pot can be fitted with, and the hidden turns that they stir it by.
import math { tau }
import random
import ./lattice { Point, pot_radius }
import ./paddles { Paddle, Turn }

// Some paddles stand in a circle, just clear of the pot's wall, and there may be one in the middle.
pub table Stirrer | around: Int | first_hour: F64 | radius: Int | middle_radius: Int? {
  two             | 2           | 9.0             | 660         | none
  three           | 3           | 12.0            | 610         | none
  four            | 4           | 10.5            | 545         | none
  five            | 4           | 10.5            | 480         | 560
  six             | 5           | 12.0            | 455         | 540
  seven           | 6           | 11.0            | 430         | 520
}

// They're listed clockwise from `first_hour` on a clock's face, with the middle one last.
pub fn Stirrer.paddles(self) -> List<Paddle> {
  distance = F64(pot_radius - @radius - 2)
  var paddles = List.filled_by(@around, k => {
    angle = tau * ((@first_hour - 3.0) / 12.0 + F64(k) / F64(@around))
    (x, y) = ((distance * angle.cos()).to_int_clamped(), (distance * angle.sin()).to_int_clamped())
    Paddle { hub: Point { x, y }, radius: @radius }
  })

  if @middle_radius is some(radius) { paddles.push(Paddle { hub: Point { x: 0, y: 0 }, radius }) }
  paddles
}

// Each turn overlaps the one before it, so that there's an order to work out. A paddle always goes
// the same way, since opposite turns would partly cancel, and undoing one would lengthen the
// streaks.
pub fn Stirrer.scramble(self, turn_count: Size, seed: Int) -> List<Turn> {
  claim result.size == turn_count
  claim every turn in result { @paddles().has(turn.paddle) and 3 <= turn.notches.abs() <= 7 }

  paddles = @paddles()
  var rng = random.new(seed), turns = List<Turn>()
  clockwise = paddles.filter(_ => rng.below(2) == 0)

  // Long sequences get gentler turns, or there would be no streaks left to read.
  most_notches = if turn_count <= 3 { 7 } else { 5 }
  for _ in 0..turn_count {
    paddle = next_paddle(paddles, turns, edit rng)
    notches = most_notches - rng.below(3)
    turns.push(Turn { paddle, notches: if clockwise.has(paddle) { notches } else { -notches } })
  }

  turns
}

// Taking the less used of two random choices spreads the stirring over the whole pot.
fn next_paddle(paddles: [Paddle], turns: [Turn], edit rng: random.Rng) -> Paddle {
  claim paddles.has(result)

  choices = paddles.filter(paddle => can_follow(paddle, turns.last()))
  (a, b) = (choices[rng.below(choices.size)], choices[rng.below(choices.size)])
  if turns.count(turn => turn.paddle == a) <= turns.count(turn => turn.paddle == b) { a } else { b }
}

fn can_follow(paddle: Paddle, previous: Turn?) -> Bool {
  turn = previous else return true
  paddle != turn.paddle and paddle.overlaps(turn.paddle)
}
