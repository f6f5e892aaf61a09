fn after(notches: Notches, seed: Seed = 0, goal: Goal? = none, chosen: Size = 0) -> Attempt {
  moves: List<Winding> = if notches == 0 { [] } else { [Winding { paddle: 0, notches }] }
  Attempt { seed, moves, tangle: moves, goal, chosen }
}

test "stirring a dish up replaces another tab's attempt only if that has no moves" {
  expect to_keep(after(0, seed: 1), none, after(0)) == after(0)
  expect to_keep(after(2, seed: 1), none, after(0)) == after(2, seed: 1)
}

test "starting over is a move, which choosing a paddle in another tab doesn't take back" {
  expect to_keep(after(3), after(2), after(0)) == after(0)
  expect to_keep(after(0), after(3), after(3, chosen: 1)) == after(0)
}

test "where two tabs have the same moves, one's hint outlasts the other's choice of paddle" {
  expect to_keep(after(2, goal: :home), after(2), after(2, chosen: 1))
    == after(2, goal: :home, chosen: 1)
  expect to_keep(after(2, chosen: 1), after(2), after(2, goal: :home)) == after(2, goal: :home)
}
