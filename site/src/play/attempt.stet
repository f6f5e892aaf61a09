// A half-solved dish, in the form in which the browser keeps it. What's read back may have been
// changed by hand, so nothing here is trusted until `puzzle` has made the moves again.
import json { Json }
import ../rules/lattice { Point }
import ../rules/paddles { Notches, Paddle, Turn }
import ../rules/puzzle { Goal, Puzzle }
import ../rules/rings { Rings }
import ./controls { Controls }
import ./menu { Seed }

// A crank's angle is an F32, which can't count more notches than this.
const most_notches = 16_777_216

// A `Turn`, with its paddle's number in place of its shape.
pub data Winding { paddle_number: Size, notches: Notches }
pub Winding is Json { paddle_number as "paddle" }

// The finds and the knobs follow from the moves. Paid stars outlast an attempt, so they're kept
// apart from it.
pub data Attempt {
  seed: Seed,
  moves: List<Winding>,
  tangle: List<Winding>,
  goal: Goal?,
  chosen: Size,
}

pub Attempt is Json { is_saved = true }

pub fn Attempt.new(seed: Seed, puzzle: Puzzle, controls: Controls) -> Attempt {
  Attempt {
    seed,
    moves: windings_of(puzzle.moves, controls),
    tangle: windings_of(puzzle.stew.tangle, controls),
    goal: puzzle.goal,
    chosen: controls.chosen,
  }
}

fn windings_of(turns: [Turn], controls: Controls) -> List<Winding> {
  claim spell_out(result, turns, controls.paddles())

  turns.map(turn => Winding {
    paddle_number: controls.number_of(turn.paddle),
    notches: turn.notches,
  })
}

fn turns_of(windings: [Winding], paddles: [Paddle]) -> List<Turn>? {
  claim if result is some(turns) { spell_out(windings, turns, paddles) }

  if windings.any(winding => winding.paddle_number >= paddles.size) { return none }
  if windings.sum(winding => winding.notches.abs()) > most_notches { return none }
  windings.map(winding => Turn { paddle: paddles[winding.paddle_number], notches: winding.notches })
}

pub spec fn Attempt.describes(self, puzzle: Puzzle, number: Size) -> Bool {
  paddles = menu.dish(number).stirrer.paddles()
  puzzle.hidden == menu.dish(number).scramble(@seed)
    and puzzle.goal == @goal
    and spell_out(@moves, puzzle.moves, paddles)
    and spell_out(@tangle, puzzle.stew.tangle, paddles)
}

spec fn spell_out(windings: [Winding], turns: [Turn], paddles: [Paddle]) -> Bool {
  windings.size == turns.size and every k, turn in turns {
    paddles.get(windings[k].paddle_number) == turn.paddle and windings[k].notches == turn.notches
  }
}

// The puzzle as it was left, or none if this attempt is impossible at that dish.
pub fn Attempt.puzzle(self, number: Size, homes: [Point], rings: Frozen<Rings>) -> Puzzle? {
  spec pot = menu.dish(number).stirrer.paddles()
  claim if result is some(puzzle) {
    puzzle.stew.homes == homes
      and puzzle.stew.rings.value == rings.value
      and @describes(puzzle, number)
      and (every turn in puzzle.moves { pot.has(turn.paddle) })
      and (every turn in puzzle.stew.tangle { pot.has(turn.paddle) })
      and (number > 0 or puzzle.bought.is_empty())
  }

  dish = menu.dish(number)
  paddles = dish.stirrer.paddles()

  // The first dish's hint is never asked for.
  if @chosen >= paddles.size or (number == 0 and @goal is not none) { return none }
  (moves, tangle) = (try turns_of(@moves, paddles), try turns_of(@tangle, paddles))
  Puzzle.resume(homes, dish.scramble(@seed), rings, moves, tangle, @goal)
}

pub fn has_moves(attempt: Attempt?) -> Bool { attempt is some(it) and not it.moves.is_empty() }

fn Attempt.is_level_with(self, other: Attempt?) -> Bool {
  other is some(it) and it.seed == @seed and it.moves == @moves
}

// What the browser should keep for a dish, when a tab's attempt goes from `before` to `now`.
// `stored` is what it has, which may be another tab's. The tab that moved last is kept.
pub fn to_keep(stored: Attempt?, before: Attempt?, now: Attempt?) -> Attempt? {
  spec has_moved =
    before is some(earlier) and (earlier.seed != now?.seed or earlier.moves != now?.moves)

  // A move is always kept, and so is any change if no other tab has been at the dish.
  claim if has_moved or stored == before { result == now }

  // Nothing but a move can replace another tab's moves, or bring back a dish that it has served.
  claim if not has_moved and stored is some(other) and not other.moves.is_empty() {
    result is some(kept) and kept.seed == other.seed and kept.moves == other.moves
  }

  claim if not has_moved and stored is none and before is not none { result is none }

  earlier = before else return if has_moves(stored) { stored } else { now }
  latest = try now
  if not earlier.is_level_with(now) { return now }
  other = try stored
  if not other.is_level_with(now) { return other }

  // Both tabs are at the same place, and only one may have taken a hint there.
  Attempt { ..latest, goal: if latest.goal == earlier.goal { other.goal } else { latest.goal } }
}
