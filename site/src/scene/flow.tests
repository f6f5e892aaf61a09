import ../rules/lattice { Point }
import ../rules/rings { Rings }
import ../rules/stirrers { Stirrer }

test "a notch of the smooth flow agrees with the exact turn, so specks don't jump" {
  (rings, paddle) = (Rings(), each(Stirrer.all).paddles()[0])
  for k in 0..2500 {
    speck = Point { x: k % 50 * 40 - 990, y: k / 50 * 40 - 990 }
    exact = Turn { paddle, notches: 1 }.carry(speck, rings)
    expect (Swirl(paddle, notch_angle).carry(position(speck)) - position(exact)).length() < 14
  }
}

test "the stew is drawn out along a paddle's rings, but not at its hub or beyond its rim" {
  paddle = Paddle { hub: Point { x: 0, y: 0 }, radius: 500 }
  swirls = gpu.Buffer.of(way_back([Turn { paddle, notches: 12 }], Crank(paddle)))
  (along, factor) = stretch(swirls, vec2(300, 0))
  expect along.y.abs() > 0.97 and 4.6 < factor < 4.9
  expect stretch(swirls, vec2(5, 0)).1 < 1.01 and stretch(swirls, vec2(600, 0)).1 < 1.01
}
