import ../rules/tangles

fn after(notches: Notches, seed: Seed = 0, goal: Goal? = none, chosen: Size = 0) -> Attempt {
  moves: List<Winding> = if notches == 0 { [] } else { [Winding { paddle_number: 0, notches }] }
  Attempt { seed, moves, tangle: moves, goal, chosen }
}

test "stirring a dish up replaces another tab's attempt only if that has no moves" {
  expect to_keep(after(0, seed: 1), none, after(0)) == after(0)
  expect to_keep(after(2, seed: 1), none, after(0)) == after(2, seed: 1)
}

test "starting over is a move, which choosing a paddle in another tab doesn't take back" {
  expect to_keep(after(3), after(2), after(0)) == after(0)
  expect to_keep(after(0), after(3), after(3, chosen: 1)) == after(0)
}

test "where two tabs have the same moves, one's hint outlasts the other's choice of paddle" {
  expect to_keep(after(2, goal: :home), after(2), after(2, chosen: 1))
    == after(2, goal: :home, chosen: 1)
  expect to_keep(after(2, chosen: 1), after(2), after(2, goal: :home)) == after(2, goal: :home)
}

test "whatever is saved, it's either resumed as just that or else refused" (
  number: u8,
  anything: Attempt,
  windings: List<(u8, i8)>,
) {
  (dish, rings) = (menu.dish(number), Frozen.of(Rings()))
  (pot, controls) = (dish.stirrer.paddles(), Controls(dish.stirrer.paddles()))
  moves = windings.map(((k, notches)) => Turn { paddle: pot[k % pot.size], notches })
  var tangle = dish.scramble(anything.seed)
  for move in moves { tangle = tangles.extended(tangle, move) }
  likely = Attempt {
    seed: anything.seed,
    moves: windings_of(moves, controls),
    tangle: windings_of(tangle, controls),
    goal: none,
    chosen: 0,
  }

  for attempt in [
    anything,
    likely,
    Attempt { ..likely, moves: anything.moves },
    Attempt { ..likely, tangle: anything.tangle },
    Attempt { ..likely, goal: anything.goal, chosen: anything.chosen },
  ] {
    puzzle = attempt.puzzle(number, [], rings) else continue
    expect Attempt(attempt.seed, puzzle, Controls(pot, chosen: attempt.chosen)) == attempt
  }
}
