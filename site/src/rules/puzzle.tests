import ./stirrers { Stirrer }

const pair = Stirrer.two.paddles()

fn scrambled() -> Puzzle {
  homes = List.filled_by(100, k => Point { x: k * 16 - 800, y: 90 })
  hidden = [Turn { paddle: pair[0], notches: 4 }, Turn { paddle: pair[1], notches: -5 }]
  Puzzle(homes, hidden, Frozen.of(Rings()))
}

test "winding to and fro is one move, and putting a paddle back is none" {
  var puzzle = scrambled()
  for notches in [1, 1, -1, 1] { puzzle.turn(Turn { paddle: pair[0], notches }) }
  for notches in [3, -3] { puzzle.turn(Turn { paddle: pair[1], notches }) }
  expect puzzle.moves == [Turn { paddle: pair[0], notches: 2 }]
}

test "hints undo a wrong move first, and each costs a star until there's one left" {
  var puzzle = scrambled()
  puzzle.turn(Turn { paddle: pair[0], notches: 2 })
  expect puzzle.stars() == 3
  for (paddle, notches, stars) in [(0, -2, 2), (1, 5, 1), (0, -4, 1)] {
    turn = Turn { paddle: pair[paddle], notches }
    puzzle.take_hint()
    expect puzzle.hint() == turn and puzzle.stars() == stars and not puzzle.stew.is_restored()
    puzzle.turn(turn)
  }

  expect puzzle.stew.is_restored()
}

test "one hint lasts until it has been followed, through any slips" {
  var puzzle = scrambled()
  puzzle.take_hint()
  puzzle.turn(Turn { paddle: pair[1], notches: 2 })
  puzzle.turn(Turn { paddle: pair[0], notches: 1 })
  expect puzzle.hint() == Turn { paddle: pair[0], notches: -1 }
  puzzle.turn(Turn { paddle: pair[0], notches: -1 })
  puzzle.take_hint()
  expect puzzle.hint() == Turn { paddle: pair[1], notches: 3 } and puzzle.stars() == 2

  puzzle.turn(Turn { paddle: pair[1], notches: 3 })
  _ = puzzle.pause()
  puzzle.turn(Turn { paddle: pair[1], notches: 1 })
  expect puzzle.hint() is none
}

test "a hidden turn is found by stopping on it, and only once" {
  var puzzle = scrambled()
  for (notches, is_new, found) in [(6, false, 0), (-1, true, 1), (1, false, 1), (-1, false, 1)] {
    puzzle.turn(Turn { paddle: pair[1], notches })
    was_found = puzzle.pause()
    expect was_found == is_new and puzzle.found == found
  }
}
