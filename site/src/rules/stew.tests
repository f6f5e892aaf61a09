import random
import ./paddles { Paddle }

// The middle paddle overlaps both of the others, which are apart.
const left = Paddle { hub: Point { x: -500, y: 0 }, radius: 400 }
const middle = Paddle { hub: Point { x: 0, y: 0 }, radius: 500 }
const right = Paddle { hub: Point { x: 500, y: 0 }, radius: 400 }

fn stew_after(turns: [(Paddle, Int)]) -> Stew {
  homes = List.filled_by(400, k => Point { x: k % 20 * 80 - 760, y: k / 20 * 40 - 380 })
  var stew = Stew(homes, Frozen.of(Rings()))
  for (paddle, notches) in turns { stew.turn(Turn { paddle, notches }) }
  stew
}

test "overlapping turns have to be undone last first" {
  expect stew_after([(left, 4), (middle, -3), (middle, 3), (left, -4)]).is_restored()
  expect not stew_after([(left, 4), (middle, -3), (left, -4), (middle, 3)]).is_restored()
}

test "turns that are apart can be undone in either order" {
  stew = stew_after([(left, 4), (right, -3), (left, -4), (right, 3)])
  expect stew.is_restored() and stew.tangle.is_empty()
}

test "one notch short isn't restored, and nor is a whole circle" {
  expect not stew_after([(left, 4), (left, -3)]).is_restored()
  expect not stew_after([(left, 12)]).is_restored()
}

test "a paddle's turns are joined, unless an overlapping turn comes between them" {
  stew = stew_after([(left, 1), (middle, 2), (left, 3), (right, 1), (left, -1), (middle, 0)])
  expect stew.tangle.map(turn => (turn.paddle, turn.notches))
    == [(left, 1), (middle, 2), (right, 1), (left, 2)]
}

test "the picture counts as restored even if some turns were never undone" {
  far_from_every_speck = Paddle { hub: Point { x: 0, y: 750 }, radius: 200 }
  stew = stew_after([(left, 2), (far_from_every_speck, 5), (left, -2)])
  expect stew.is_restored() and stew.tangle.size == 1
}

test "the way home works after a long, careless stir" {
  var rng = random.new(each(0..5))
  turns = List.filled_by(60, _ => ([left, middle, right][rng.below(3)], rng.between(-3, 3)))
  var stew = stew_after(turns)
  expect not stew.is_restored() and Set.of(stew.specks).size == 400
  for _ in 0..stew.tangle.size { stew.turn(stew.next_turn_home() else panic("no way home")) }
  expect stew.specks == stew.homes and stew.next_turn_home() is none
}
