expect Stirrer.all.map(stirrer => stirrer.paddles().size) == [2, 3, 4, 5, 6, 7]
expect Stirrer.two.paddles().map(paddle => (paddle.hub.x, paddle.hub.y)) == [(-338, 0), (338, 0)]

test "each hidden turn is of another paddle than the last, which it overlaps" (
  stirrer: Stirrer,
  seed: Int,
) {
  turns = stirrer.scramble(12, seed)
  for k in 1..turns.size {
    expect turns[k].paddle != turns[k - 1].paddle and turns[k].paddle.overlaps(turns[k - 1].paddle)
  }
}

test "a long scramble uses every paddle, in both directions" {
  stirrer = each(Stirrer.all)
  turns = stirrer.scramble(200, 1)
  expect Set.of(turns.map(turn => (turn.paddle, turn.notches > 0))).size
    == 2 * stirrer.paddles().size
}
