// A scrambled dish as it stands: its stew, its hidden turns, and what the player has done to it.
import json { Json }
import ./lattice { Point }
import ./paddles { Paddle, Turn }
import ./rings { Rings }
import ./stew { Stew }
import ./tangles { stirred, turn_count, unstirred }

pub type Stars = Int where 1 <= it <= 3

// One turn of a tangle: the `nth` of this paddle's, counting from 1. Its index wouldn't do, since
// turns of paddles that are apart from it can come and go beneath it.
data Bookmark { paddle: Paddle, nth: Size } where nth > 0

fn Bookmark.place_in(self, paddles: [Paddle]) -> Size? {
  claim (result is none) == (paddles.count(paddle => paddle == @paddle) < @nth)

  var seen = 0
  for place, paddle in paddles {
    if paddle == @paddle { seen += 1 }
    if seen == @nth { return place }
  }

  none
}

// A hint leads through one hidden turn, counting from 1, or all the way home if none is left.
pub type Goal = hidden_turn(Size) | home
pub Goal is Json

// `moves` has the player's turns, leaving out those that were taken straight back. `found` is how
// many hidden turns were undone when the paddles were last still. `bought` has the hidden turns
// that have cost a star, counting from 1. A hint lasts until its `goal` is reached, so it also
// leads back from any slip that's in the way.
pub type Puzzle {
  pub readonly stew: Stew,
  pub readonly hidden: List<Turn>,
  pub readonly moves: List<Turn> = [],
  pub readonly found: Size = 0,
  pub readonly bought: Set<Size> = Set(),
  pub readonly goal: Goal? = none,

  // Each move that a find has ended, counting from 1, and what it raised `found` to.
  finds: Map<Size, Size> = Map(),
}
  // Undo and the replay rely on these two lists being the whole story of the stew.
  claim every i, home in @stew.homes {
    @stew.specks[i] == stirred(@moves, stirred(@hidden, home, @stew.rings.value), @stew.rings.value)
  }
  claim every move in @moves { move.notches != 0 }

  // Only a find divides the windings in a row of one paddle.
  claim every k in 1..@moves.size { @moves[k].paddle != @moves[k - 1].paddle or @finds.has(k) }
  claim every move, _ in @finds { 1 <= move <= @moves.size }

  // Stars are only ever paid for hidden turns.
  claim every k in @bought { 1 <= k <= @hidden.size }
  claim if @goal is some(:hidden_turn(k)) { 1 <= k <= @hidden.size }

pub fn Puzzle.new(homes: [Point], hidden: [Turn], rings: Frozen<Rings>) -> Puzzle {
  claim result.stew.homes == homes and result.hidden == hidden and result.moves.is_empty()
  claim every i, home in homes { result.stew.specks[i] == stirred(hidden, home, rings.value) }
  claim not result.stew.is_restored()
  claim every kept in result.stew.tangle {
    any turn in hidden { turn.paddle == kept.paddle }
  }

  puzzle = stirred_up(homes, hidden, rings)

  // No scramble is known to cancel itself out, but that depends on the picture and isn't proved.
  if puzzle.stew.is_restored() { panic("the hidden turns left the picture as it was") }
  puzzle
}

fn stirred_up(homes: [Point], hidden: [Turn], rings: Frozen<Rings>) -> Puzzle {
  var stew = Stew(homes, rings)
  for turn in hidden { stew.turn(turn) }
  Puzzle { stew, hidden }
}

// Makes a player's moves again, which brings back their finds too. The moves don't say which of two
// turns that are apart comes first in the tangle, and hints go by that, so the tangle is given too.
// The answer is none if no play could have left a puzzle like this. With no `homes`, that's quick
// to find out.
pub fn Puzzle.resume(
  homes: [Point],
  hidden: [Turn],
  rings: Frozen<Rings>,
  moves: [Turn],
  tangle: [Turn],
  goal: Goal?,
) -> Puzzle? {
  claim if result is some(puzzle) {
    puzzle.stew.homes == homes
      and puzzle.hidden == hidden
      and puzzle.moves == moves
      and puzzle.stew.tangle == tangle
      and puzzle.goal == goal
      and puzzle.stew.rings.value == rings.value
      and (goal is not none or puzzle.bought.is_empty())
  }

  var puzzle = stirred_up(homes, hidden, rings)
  for move in moves {
    if would_win(move, puzzle.stew.tangle) { return none }
    puzzle.turn(move)
    _ = puzzle.pause()
  }

  if puzzle.moves != moves or not puzzle.stew.reorder(tangle) { return none }
  match goal {
    :hidden_turn(k) => {
      if k == 0 or k > turns_left(hidden, tangle).size { return none }
      puzzle.hint_at(k)
    }
    :home => puzzle.goal = :home
    none => {}
  }

  puzzle
}

// Whether a move reaches the picture, if only on its way past.
fn would_win(move: Turn, tangle: [Turn]) -> Bool {
  [only] = tangle else return false
  move.paddle == only.paddle and move.notches * -only.notches.sign() >= only.notches.abs()
}

pub fn Puzzle.turn(edit self, turn: Turn) {
  claim @stew.homes == old @stew.homes and @hidden == old @hidden
  claim every i, speck in old @stew.specks {
    @stew.specks[i] == turn.carry(speck, @stew.rings.value)
  }

  // No winding can change a move that a find has ended.
  claim identical(@finds, old @finds)
  claim if (old self).has_move_ended() and turn.notches != 0 { @moves == old @moves + [turn] }

  // Reversing any other move takes it off the list, and leaves the rest to be undone in turn.
  claim if not (old self).has_move_ended() and (old @moves).last() == turn.reversed() {
    @moves + [turn.reversed()] == old @moves
  }

  // Undo goes a notch at a time, and until it's done, only the last move's notches change.
  claim if not (old self).has_move_ended()
      and (old @moves).last() is some(last)
      and last.paddle == turn.paddle
      and last != turn.reversed() {
    @moves.last() is some(rest)
      and rest.paddle == last.paddle
      and rest.notches == last.notches + turn.notches
      and @moves[..@moves.size - 1] == (old @moves)[..old @moves.size - 1]
  }

  // No other paddle can end a hint, or bring one back.
  claim if old @goal is some(:hidden_turn(k)) and @hidden[k - 1].paddle != turn.paddle {
    (@hint() is none) == ((old self).hint() is none)
  }

  // A half-followed hint stays on its turn, with just the notches that are left.
  claim if (old self).hint() is some(whole) and whole.paddle == turn.paddle and whole != turn {
    @hint() is some(rest)
      and rest.paddle == whole.paddle
      and rest.notches == whole.notches - turn.notches
  }

  is_new_move = @has_move_ended() and turn.notches != 0
  @stew.turn(turn)
  if is_new_move { @moves.push(turn) } else { add_move(edit @moves, turn) }
}

pub fn Puzzle.has_move_ended(self) -> Bool { @finds.has(@moves.size) }

// Returns the turn that takes back the last move. If that was a find, it's given up, so that
// winding it back isn't a new move.
pub fn Puzzle.begin_undo(edit self) -> Turn? {
  claim result == @moves.last()?.reversed() and not @has_move_ended()
  claim @moves == old @moves and identical(@stew, old @stew)
  claim every k in 0..@moves.size { @finds.get(k) == (old @finds).get(k) }

  if @finds.swap_remove(@moves.size) is some(found) { @found = found - 1 }
  @moves.last()?.reversed()
}

pub fn Puzzle.start_over(edit self) {
  claim @stew.homes == old @stew.homes and @hidden == old @hidden and not @stew.is_restored()
  claim @moves.is_empty() and @found == 0 and @hint() is none and @goal is none
  claim identical(@bought, old @bought)
  claim every kept in @stew.tangle {
    any turn in @hidden { turn.paddle == kept.paddle }
  }

  self = Puzzle { ..Puzzle(@stew.homes, @hidden, @stew.rings), bought: @bought }
}

// Winding one paddle to and fro is a single move, and trying it and putting it back is none.
fn add_move(edit moves: List<Turn>, turn: Turn) {
  claim every rings: Rings {
    every speck: Point {
      stirred(moves, speck, rings) == turn.carry(stirred(old moves, speck, rings), rings)
    }
  }

  var move = turn
  if moves.last() is some(last) and last.paddle == turn.paddle {
    move.notches += last.notches
    prove every rings: Rings {
      every speck: Point {
        turn.carry(last.carry(speck, rings), rings) == move.carry(speck, rings)
      }
    } by {
      paddles.turns_add_up(last, turn, move, speck, rings)
    }

    _ = moves.pop()
  }

  if move.notches != 0 { moves.push(move) }
}

// Called when the paddles are still. Merely winding past the right notch doesn't count as finding
// it. Returns whether a turn has just been found.
pub fn Puzzle.pause(edit self) -> Bool {
  claim @found == @undone() and result == (@found > old @found)

  claim @hint() == (old self).hint()

  // Nothing is found in a stew that's as it was stirred, and everything is in one that's unstirred.
  claim if @stew.tangle == @hidden { @found == 0 }
  claim if @stew.tangle.is_empty() { @found == @hidden.size }

  if @hint() is none { @goal = none }
  before = replace(edit @found, @undone())
  if @found <= before { return false }

  // If the find came of taking a move back, the last move may be another paddle's, and goes on.
  if @moves.last()?.paddle == @hidden[@hidden.size - @found].paddle { @finds[@moves.size] = @found }
  true
}

pub fn Puzzle.undone(self) -> Size { @hidden.size - turns_left(@hidden, @stew.tangle).size }

// Where in the tangle the hidden turns that are left are. Each overlaps the one before, so they can
// only be undone from the last, and they stay in their order with the player's own turns among
// them.
fn turns_left(hidden: [Turn], tangle: [Turn]) -> List<Size> {
  claim result.size <= tangle.size
  claim if tangle == hidden { result.size == hidden.size }
  claim result.size <= hidden.size
  claim every paddle: Paddle {
    turn_count(hidden[..result.size], paddle) <= turn_count(tangle, paddle)
  }

  var places = List<Size>(), own = List<Paddle>()
  for place, turn in tangle {
    invariant if tangle == hidden { places.size == place and own.is_empty() }

    next = hidden.get(places.size) else break

    // A turn that lies on one of the player's is theirs too, whichever paddle made it.
    if turn.paddle != next.paddle or own.any(paddle => paddle.overlaps(turn.paddle)) {
      own.push(turn.paddle)
      continue
    }

    places.push(place)

    // The player could only have changed this one after undoing all the later ones.
    if turn != next { break }
  }

  places
}

pub fn Puzzle.take_hint(edit self) {
  claim @hint() is not none or @stew.is_restored()

  // Only a new hint can cost anything, and what it buys is the last hidden turn that's left.
  spec last = turns_left(old @hidden, old @stew.tangle).size
  spec is_bought = (old self).hint() is none and last > 0 and not (old self).can_undo_to_find(last)
  claim every k: Size {
    @bought.has(k) == ((old @bought).has(k) or (is_bought and k == last))
  }

  // Nobody pays twice for a turn, or pays when only their own moves are left.
  claim @stars() >= (old self).stars() - 1
  claim if last == 0 or (old @bought).has(last) { @stars() == (old self).stars() }

  // Nor does anyone pay to be led back to a find that Undo could return to.
  claim if (old self).can_undo_to_find(last) { @stars() == (old self).stars() }

  if @hint() is not none { return }
  left = turns_left(@hidden, @stew.tangle).size
  if left == 0 { @goal = :home } else { @hint_at(left) }
}

fn Puzzle.hint_at(edit self, hidden_turn: Size) {
  proved require 1 <= hidden_turn <= @hidden.size

  @goal = :hidden_turn(hidden_turn)
  if not @can_undo_to_find(hidden_turn) { @bought.add(hidden_turn) }
}

// Takes in what was paid for this scramble at another time, or in another tab.
pub fn Puzzle.add_paid(edit self, paid: [Size]) {
  claim every k in 1..=@hidden.size { @bought.has(k) == ((old @bought).has(k) or paid.has(k)) }
  claim identical(self, Puzzle { ..old self, bought: @bought })

  for k in paid {
    if 1 <= k <= @hidden.size { @bought.add(k) }
  }
}

// Whether the player found this hidden turn, counting from 1, and has only wound away from it
// since. A hint can then do no more than take back their own moves.
fn Puzzle.can_undo_to_find(self, hidden_turn: Size) -> Bool {
  @finds.any((_, found) => found > @hidden.size - hidden_turn)
}

pub fn Puzzle.hint(self) -> Turn? {
  claim if result is some(turn) { @stew.leads_home(turn) }

  match try @goal {
    :hidden_turn(k) => {
      paddle = @hidden[k - 1].paddle
      hinted = Bookmark { paddle, nth: turn_count(@hidden[..k - 1], paddle) + 1 }
      order = @stew.tangle.map(turn => turn.paddle)
      @stew.tangle[tangles.top_of(order, try hinted.place_in(order))].reversed()
    }
    :home => @stew.next_turn_home()
  }
}

// Trying things is how the puzzle is played, so only hints cost stars.
pub fn Puzzle.stars(self) -> Stars { max(3 - @bought.size, 1) }

// Undoing every move puts each speck back where the hidden turns left it.
pub proof fn undoing_leads_to_the_start(puzzle: Puzzle, i: Int) {
  require 0 <= i < puzzle.stew.specks.size
  claim unstirred(puzzle.moves, puzzle.stew.specks[i], puzzle.stew.rings.value)
    == stirred(puzzle.hidden, puzzle.stew.homes[i], puzzle.stew.rings.value)

  start = stirred(puzzle.hidden, puzzle.stew.homes[i], puzzle.stew.rings.value)
  tangles.unstirring_undoes(puzzle.moves, start, puzzle.stew.rings.value)
}
