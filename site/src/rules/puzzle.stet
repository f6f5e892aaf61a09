// One attempt at a scrambled dish: its stew, and what the player has done to it.
import ./lattice { Point }
import ./paddles { Paddle, Turn }
import ./rings { Rings }
import ./stew { Stew }
import ./tangles { stirred }

pub type Stars = Int where 1 <= it <= 3

// `moves` has the player's turns, leaving out those that were taken straight back.
pub type Puzzle {
  pub readonly stew: Stew,
  pub readonly hidden: List<Turn>,
  pub readonly moves: List<Turn> = [],
  pub readonly hints_taken: Size = 0,
}

pub fn Puzzle.new(homes: [Point], hidden: [Turn], rings: Frozen<Rings>) -> Puzzle {
  claim result.stew.homes == homes
  claim every i, home in homes { result.stew.specks[i] == stirred(hidden, home, rings.value) }

  var stew = Stew(homes, rings)
  for done, turn in hidden {
    invariant stew.homes == homes and identical(stew.rings, rings)
    invariant every i, home in homes {
      stew.specks[i] == stirred(hidden[..done], home, rings.value)
    }

    stew.turn(turn)
  }

  Puzzle { stew, hidden }
}

pub fn Puzzle.turn(edit self, turn: Turn) {
  @stew.turn(turn)

  // Winding one paddle to and fro is a single move, and trying it and putting it back is none.
  var move = turn
  if @moves.last() is some(last) and last.paddle == turn.paddle {
    move.notches += last.notches
    _ = @moves.pop()
  }

  if move.notches != 0 { @moves.push(move) }
}

pub fn Puzzle.take_hint(edit self) -> Turn? {
  @hints_taken += 1
  @stew.next_turn_home()
}

// Trying things is how the puzzle is played, so only hints cost stars.
pub fn Puzzle.stars(self) -> Stars { max(3 - @hints_taken, 1) }
