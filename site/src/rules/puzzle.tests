import random
import ./stirrers { Stirrer }

const pair = Stirrer.two.paddles()

fn scrambled() -> Puzzle {
  homes = List.filled_by(100, k => Point { x: k * 16 - 800, y: 90 })
  hidden = [Turn { paddle: pair[0], notches: 4 }, Turn { paddle: pair[1], notches: -5 }]
  Puzzle(homes, hidden, Frozen.of(Rings()))
}

test "winding to and fro is one move, and putting a paddle back is none" {
  var puzzle = scrambled()
  for notches in [1, 1, -1, 1] { puzzle.turn(Turn { paddle: pair[0], notches }) }
  for notches in [3, -3] { puzzle.turn(Turn { paddle: pair[1], notches }) }
  expect puzzle.moves == [Turn { paddle: pair[0], notches: 2 }]
}

test "hints undo a wrong move first, and only the hidden turns cost stars" {
  var puzzle = scrambled()
  puzzle.turn(Turn { paddle: pair[0], notches: 2 })
  expect puzzle.stars() == 3
  for (paddle, notches, stars) in [(0, -2, 2), (1, 5, 2), (0, -4, 1)] {
    turn = Turn { paddle: pair[paddle], notches }
    puzzle.take_hint()
    expect puzzle.hint() == turn and puzzle.stars() == stars and not puzzle.stew.is_restored()
    puzzle.turn(turn)
  }

  expect puzzle.stew.is_restored()
}

test "one hint lasts until it has been followed, through any slips" {
  var puzzle = scrambled()
  puzzle.take_hint()
  puzzle.turn(Turn { paddle: pair[1], notches: 2 })
  puzzle.turn(Turn { paddle: pair[0], notches: 1 })
  expect puzzle.hint() == Turn { paddle: pair[0], notches: -1 }
  puzzle.turn(Turn { paddle: pair[0], notches: -1 })
  puzzle.take_hint()
  expect puzzle.hint() == Turn { paddle: pair[1], notches: 3 } and puzzle.stars() == 2

  puzzle.turn(Turn { paddle: pair[1], notches: 3 })
  _ = puzzle.pause()
  puzzle.turn(Turn { paddle: pair[1], notches: 1 })
  expect puzzle.hint() is none
}

test "a hidden turn is found by stopping on it, and lost by leaving it" {
  var puzzle = scrambled()
  for (notches, is_new, found) in [(6, false, 0), (-1, true, 1), (1, false, 0), (-1, true, 1)] {
    puzzle.turn(Turn { paddle: pair[1], notches })
    was_found = puzzle.pause()
    expect was_found == is_new and puzzle.found == found
  }
}

// Only the larger pots have paddles that don't overlap.
fn scrambled_in(stirrer: Stirrer, seed: Int, rings: Frozen<Rings>) -> Puzzle {
  homes = List.filled_by(100, k => Point { x: k % 10 * 130 - 600, y: k / 10 * 130 - 600 })
  Puzzle(homes, stirrer.scramble(6, seed), rings)
}

fn any_turn(paddles: [Paddle], edit rng: random.Rng) -> Turn {
  Turn { paddle: paddles[rng.below(paddles.size)], notches: [-2, -1, 1, 2][rng.below(4)] }
}

fn turn_and_pause(edit puzzle: Puzzle, turn: Turn) {
  puzzle.turn(turn)
  _ = puzzle.pause()
}

test "in any pot, a star buys the last hidden turn, whatever the other paddles do meanwhile" (
  seed: Int,
) {
  rings = Frozen.of(Rings())
  var rng = random.new(seed)
  for round in 0..60 {
    stirrer = Stirrer.all[round % Stirrer.all.size]
    var puzzle = scrambled_in(stirrer, rng.below(1_000_000_000), rings)
    for _ in 0..rng.below(4) { puzzle.turn(any_turn(stirrer.paddles(), edit rng)) }
    _ = puzzle.pause()
    found = puzzle.found
    puzzle.take_hint()

    // The slips may have added to that turn, or undone some of it.
    since = simplified(puzzle.hidden[5 - found..] + puzzle.moves)
    bought = since.first_where(turn => turn.paddle == puzzle.hidden[5 - found].paddle)?.reversed()
      else panic("it has been undone")

    others = stirrer.paddles().filter(paddle => paddle != bought.paddle)
    for _ in 0..rng.below(6) { turn_and_pause(edit puzzle, any_turn(others, edit rng)) }

    // The hint leads back from any slips that are in the way, and ends with the turn that was
    // bought.
    var followed = List<Turn>()
    while puzzle.hint() is some(turn) {
      followed.push(turn)
      turn_and_pause(edit puzzle, turn)
    }

    expect followed.last() == bought and puzzle.found == found + 1 and puzzle.stars() == 2
  }
}

test "in any pot, undoing a hidden turn finds it, and no slip does" (seed: Int) {
  rings = Frozen.of(Rings())
  var rng = random.new(seed)
  for stirrer in Stirrer.all {
    var puzzle = scrambled_in(stirrer, rng.below(1_000_000_000), rings)
    for k, turn in reverse copy puzzle.hidden {
      others = stirrer.paddles().filter(paddle => paddle != turn.paddle)
      var slips = List.filled_by(rng.below(5), _ => any_turn(others, edit rng))
      for slip in slips { turn_and_pause(edit puzzle, slip) }

      // Only the slips that are in the way have to be taken back first.
      while slips.any(slip => slip.paddle.overlaps(turn.paddle)) {
        turn_and_pause(edit puzzle, slips.remove(slips.size - 1).reversed())
      }

      expect puzzle.found == 5 - k
      turn_and_pause(edit puzzle, turn.reversed())
      expect puzzle.found == 6 - k
      for slip in reverse slips { turn_and_pause(edit puzzle, slip.reversed()) }
      expect puzzle.found == 6 - k
    }
  }
}

// The same stirring in the fewest turns. Two of one paddle are joined, if none between overlaps it.
fn simplified(turns: [Turn]) -> List<Turn> {
  for i, turn in turns {
    later = turns[i + 1..]
    if turn.notches == 0 { return simplified(turns[..i] + later) }
    k = later.find_where(other => other.paddle.overlaps(turn.paddle)) else continue
    if later[k].paddle == turn.paddle {
      joined = Turn { ..turn, notches: turn.notches + later[k].notches }
      return simplified(turns[..i] + [joined] + later[..k] + later[k + 1..])
    }
  }

  turns
}

// A slow model of Found. A hidden turn is undone if nothing is left of it at the bottom of all that
// has been stirred since, so that its paddle isn't the first to have moved the stew within its rim.
fn count_undone(hidden: [Turn], windings: [Turn]) -> Int {
  var undone = 0
  for k, turn in hidden {
    since = simplified(hidden[k..] + windings)
    first = since.first_where(other => other.paddle.overlaps(turn.paddle))
    if first?.paddle != turn.paddle { undone += 1 }
  }

  undone
}

// A player who makes headway, but also slips and goes back.
fn wavering_turn(puzzle: Puzzle, paddles: [Paddle], edit rng: random.Rng) -> Turn {
  slip = any_turn(paddles, edit rng)
  match rng.below(10) {
    0..=4 => puzzle.stew.next_turn_home() else slip
    5 => puzzle.moves.last()?.reversed() else slip
    else => slip
  }
}

test "in any pot, Found counts the hidden turns that are undone now, and each rise is a find" (
  seed: Int,
) {
  rings = Frozen.of(Rings())
  var rng = random.new(seed)
  for stirrer in Stirrer.all {
    var puzzle = scrambled_in(stirrer, rng.below(1_000_000_000), rings)
    var windings = List<Turn>(), before = 0
    for _ in 0..40 {
      turn = wavering_turn(puzzle, stirrer.paddles(), edit rng)
      windings = simplified(windings + [turn])
      puzzle.turn(turn)
      was_found = puzzle.pause()
      undone = count_undone(puzzle.hidden, windings)
      expect puzzle.found == undone and was_found == (undone > before)
      before = undone
    }
  }
}

test "in any pot, finds divide the moves as a plain model does" (seed: Int) {
  rings = Frozen.of(Rings())
  var rng = random.new(seed)
  for stirrer in Stirrer.all {
    var puzzle = scrambled_in(stirrer, rng.below(1_000_000_000), rings)
    var moves = List<(Turn, Bool)>()
    for _ in 0..40 {
      if rng.chance(0.25) {
        turn_and_pause(edit puzzle, puzzle.begin_undo() else continue)
        _ = moves.pop()
      } else {
        var move = wavering_turn(puzzle, stirrer.paddles(), edit rng)
        turn_and_pause(edit puzzle, move)
        earlier = moves.map(((turn, _)) => turn)
        is_find =
          count_undone(puzzle.hidden, earlier + [move]) > count_undone(puzzle.hidden, earlier)
        if moves.last() is some((last, false)) and last.paddle == move.paddle {
          move.notches += last.notches
          _ = moves.pop()
        }

        if move.notches != 0 { moves.push((move, is_find)) }
      }

      expect puzzle.moves == moves.map(((turn, _)) => turn)
    }
  }
}

// The turns that have to be reversed to undo a hidden one: itself, and all that lie on it.
fn in_the_way(puzzle: Puzzle, index: Int) -> List<Turn> {
  var pile = List<Turn>()
  for turn in simplified(puzzle.hidden[index..] + puzzle.moves) {
    if turn.paddle == puzzle.hidden[index].paddle
        or pile.any(under => under.paddle.overlaps(turn.paddle)) {
      pile.push(turn)
    }
  }

  pile
}

test "in any pot, hints last, lead and cost as a plain model does" (seed: Int) {
  rings = Frozen.of(Rings())
  var rng = random.new(seed)
  for stirrer in Stirrer.all {
    var puzzle = scrambled_in(stirrer, rng.below(1_000_000_000), rings)
    var paid = Set<Int>(), found_when_asked: Int? = none
    for _ in 0..60 {
      match rng.below(6) {
        0 => turn_and_pause(edit puzzle, puzzle.begin_undo() else continue)
        1 => turn_and_pause(edit puzzle, puzzle.hint() else continue)
        2 => {
          puzzle.take_hint()
          if found_when_asked is none {
            found_when_asked = puzzle.found
            by_undo =
              List.filled_by(puzzle.moves.size, k => count_undone(puzzle.hidden, puzzle.moves[..k]))
            if puzzle.found < 6 and by_undo.all(found => found <= puzzle.found) {
              paid.add(puzzle.found)
            }
          }
        }
        else => turn_and_pause(edit puzzle, wavering_turn(puzzle, stirrer.paddles(), edit rng))
      }

      expect puzzle.bought.size == paid.size and puzzle.stars() == max(3 - paid.size, 1)
      if puzzle.stew.is_restored() { break }
      if found_when_asked is some(found) and puzzle.found > found { found_when_asked = none }
      expect (puzzle.hint() is none) == (found_when_asked is none)
      if found_when_asked is some(found) and found < 6 and puzzle.hint() is some(turn) {
        expect in_the_way(puzzle, 5 - found).has(turn.reversed())
      }
    }
  }
}

fn resumed(puzzle: Puzzle, moves: [Turn], tangle: [Turn], goal: Goal? = none) -> Puzzle? {
  Puzzle.resume(puzzle.stew.homes, puzzle.hidden, puzzle.stew.rings, moves, tangle, goal)
}

test "in any pot, a puzzle that's resumed is just as it was left" (seed: Int) {
  set_time_limit(2m)
  rings = Frozen.of(Rings())
  var rng = random.new(seed)
  for stirrer in Stirrer.all {
    var puzzle = scrambled_in(stirrer, rng.below(1_000_000_000), rings)
    for _ in 0..40 {
      // As in the game, a paddle goes a notch at a time, and stops if it wins.
      turn = match rng.below(6) {
        0 => puzzle.begin_undo() else continue
        1 => {
          puzzle.take_hint()
          any_turn(stirrer.paddles(), edit rng)
        }
        else => wavering_turn(puzzle, stirrer.paddles(), edit rng)
      }

      for _ in 0..turn.notches.abs() {
        if not puzzle.stew.is_restored() {
          puzzle.turn(Turn { ..turn, notches: turn.notches.sign() })
        }
      }

      if puzzle.stew.is_restored() { break }
      _ = puzzle.pause()
      again = resumed(puzzle, puzzle.moves, puzzle.stew.tangle, goal: puzzle.goal)
        else panic("it was refused")
      expect again.stew.specks == puzzle.stew.specks and again.hint() == puzzle.hint()
      expect again.found == puzzle.found and again.finds == puzzle.finds
      expect again.bought.all(k => puzzle.bought.has(k))
    }
  }
}

test "the same moves can lead home in two orders, and each is resumed as it was" {
  paddles = Stirrer.seven.paddles()
  (one, far) = (Turn { paddle: paddles[0], notches: 1 }, Turn { paddle: paddles[3], notches: 1 })
  middle = Turn { paddle: paddles[6], notches: 1 }
  var plain = scrambled_in(:seven, 0, Frozen.of(Rings()))
  for turn in [middle, one, far] { turn_and_pause(edit plain, turn) }
  var wavered = plain
  for turn in [one.reversed(), one] { turn_and_pause(edit wavered, turn) }

  expect plain.moves == wavered.moves
  for (puzzle, next) in [(plain, one), (wavered, far)] {
    expect puzzle.stew.next_turn_home() == next.reversed()
    expect resumed(puzzle, puzzle.moves, puzzle.stew.tangle)?.stew.next_turn_home()
      == next.reversed()
  }
}

test "a puzzle that no play could have left isn't resumed" {
  puzzle = scrambled()
  [first, last] = puzzle.hidden else panic("it hides two turns")
  slip = Turn { ..first, notches: 1 }
  expect resumed(puzzle, [slip], [first, last, slip])?.moves == [slip]
  expect resumed(puzzle, [last.reversed()], [first], goal: :hidden_turn(1))?.stars() == 2

  // These moves would have been joined, or left out, or would have served the dish.
  expect resumed(puzzle, [slip, slip], [first, last, Turn { ..slip, notches: 2 }]) is none
  expect resumed(puzzle, [Turn { ..slip, notches: 0 }], [first, last]) is none
  expect resumed(puzzle, [last.reversed(), first.reversed()], []) is none
  expect resumed(puzzle, [last.reversed(), Turn { ..first, notches: -5 }], [slip.reversed()])
    is none

  // These tangles aren't what the moves leave.
  expect resumed(puzzle, [slip], [first, last]) is none
  expect resumed(puzzle, [slip], [first, slip, last]) is none
  expect resumed(puzzle, [], [first, last, slip, slip.reversed()]) is none

  // These hints are to no turn that's left.
  expect resumed(puzzle, [last.reversed()], [first], goal: :hidden_turn(each(0, 2, 3))) is none
}
