import ../rules/lattice { Point }
import ../rules/rings { Rings }
import ../rules/stirrers { Stirrer }

test "a notch of the smooth flow agrees with the exact turn, so specks don't jump" {
  (rings, paddle) = (Rings(), each(Stirrer.all).paddles()[0])
  for k in 0..2500 {
    speck = Point { x: k % 50 * 40 - 990, y: k / 50 * 40 - 990 }
    exact = Turn { paddle, notches: 1 }.carry(speck, rings)
    expect (Swirl(paddle, notch_angle).carry(position(speck)) - position(exact)).length() < 14
  }
}

test "the stew is drawn out along a paddle's rings, but not at its hub or beyond its rim" {
  paddle = Paddle { hub: Point { x: 0, y: 0 }, radius: 500 }
  swirls = gpu.Buffer.of(way_back([Turn { paddle, notches: 12 }], Crank(paddle)))
  (along, factor) = stretch(swirls, vec2(300, 0))
  expect along.y.abs() > 0.97 and 4.6 < factor < 4.9
  expect stretch(swirls, vec2(5, 0)).1 < 1.01 and stretch(swirls, vec2(600, 0)).1 < 1.01
}

test "a speck is seen to glide along with a crank, and the way back leads from there to its home" {
  (rings, paddle) = (Rings(), Paddle { hub: Point { x: 0, y: 0 }, radius: 500 })
  var crank = Crank(paddle), speck = Point { x: 250, y: 0 }
  crank.wind(3)
  for _ in 0..40 {
    turn = crank.step(0.1, 1)
    speck = turn.carry(speck, rings)
    seen = slack_of(crank).carry(position(speck))
    expect (seen - direction(crank.angle * notch_angle * 0.75) * 250).length() < 8

    swirls = gpu.Buffer.of(way_back([Turn { paddle, notches: crank.notch }], crank))
    expect (origin(swirls, seen) - vec2(250, 0)).length() < 8
  }
}
