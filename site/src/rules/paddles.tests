const paddle = Paddle { hub: Point { x: 200, y: -100 }, radius: 500 }

test "three notches turn the middle a quarter circle clockwise, and the rim hardly at all" {
  rings = Rings()
  turn = Turn { paddle, notches: 3 }
  expect turn.carry(Point { x: 240, y: -100 }, rings)
      .offset_from(Point { x: 200, y: -60 })
      .length_squared()
    <= 4
  expect turn.carry(Point { x: 699, y: -100 }, rings) == Point { x: 699, y: -97 }
  expect turn.carry(Point { x: 700, y: -100 }, rings) == Point { x: 700, y: -100 }
  expect turn.carry(paddle.hub, rings) == paddle.hub
}

test "halfway to the rim, the stew turns three quarters as far" {
  moved = Turn { paddle, notches: -4 }.carry(Point { x: 450, y: -100 }, Rings())
  expect moved.offset_from(Point { x: 200, y: -350 }).length_squared() <= 16
}

test "a turn and its reverse bring every speck back, however long the turn" {
  rings = Rings()
  turn = Turn { paddle, notches: each(1, -7, 2_000_000_000) }
  for y in -650..450 by 13 {
    for x in -350..750 by 11 {
      expect turn.reversed().carry(turn.carry(Point { x, y }, rings), rings) == Point { x, y }
    }
  }
}

test "paddles that only touch don't overlap" {
  expect not paddle.overlaps(Paddle { hub: Point { x: -600, y: -100 }, radius: 300 })
  expect paddle.overlaps(Paddle { hub: Point { x: -599, y: -100 }, radius: 300 })
}
