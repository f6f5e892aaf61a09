expect Stirrer.all.map(stirrer => stirrer.paddles().size) == [2, 3, 4, 5, 6, 7]
expect Stirrer.two.paddles().map(paddle => (paddle.hub.x, paddle.hub.y)) == [(-338, 0), (338, 0)]

test "each hidden turn is of another paddle than the last, which it overlaps" (
  stirrer: Stirrer,
  seed: Int,
) {
  turns = stirrer.scramble(12, seed)
  for k in 1..turns.size {
    expect turns[k].paddle != turns[k - 1].paddle and turns[k].paddle.overlaps(turns[k - 1].paddle)
  }
}

test "a long scramble turns every paddle one way, and the way differs between scrambles" {
  stirrer = each(Stirrer.all)
  var seen = Set<(Paddle, Bool)>()
  for seed in 0..20 {
    ways = Set.of(stirrer.scramble(100, seed).map(turn => (turn.paddle, turn.notches > 0)))
    expect ways.size == stirrer.paddles().size
    for way in ways { seen.add(way) }
  }

  expect seen.size == 2 * stirrer.paddles().size
}
