import ../rules/paddles { Turn, notches_per_circle }
import ../rules/rings { Rings }
import ./menu

// Whether the reading is lower for these specks than at any other notch within a circle, either
// way.
fn is_lowest_here(homes: [Point], specks: [Point], paddle: Paddle, rings: Rings) -> Bool {
  // A paddle brings no speck nearer to its rim, so the rest needn't be turned.
  var near_homes = List<Point>(), near = List<Point>()
  for k, speck in specks {
    if is_near_rim(speck, paddle) {
      near_homes.push(homes[k])
      near.push(speck)
    }
  }

  here = sharpness(homes, specks, paddle)
  for notches in -notches_per_circle..=notches_per_circle {
    turn = Turn { paddle, notches }
    there = sharpness(near_homes, near.map(speck => turn.carry(speck, rings)), paddle)
    expect 0 <= there <= 100 and (notches != 0 or there == here)
    if notches != 0 and there <= here { return false }
  }

  true
}

// For how many of a dish's hidden turns, on seeds 0 to 99, it's lowest at the right notch.
fn times_right(number: Size) -> Int {
  (dish, homes, rings) = (menu.dish(number), menu.picture_of(number).homes, Rings())
  var count = 0
  for seed in 0..100 {
    var specks = copy homes
    for turn in dish.scramble(seed) {
      if is_lowest_here(homes, specks, turn.paddle, rings) { count += 1 }
      specks = specks.map(speck => turn.carry(speck, rings))
    }
  }

  count
}

// README.md gives these figures, so change it if they change.
const by_course: List<Int> = [100, 200, 300, 300, 392, 398, 487, 578, 665, 758, 837, 924]
const by_special: List<(Size, Int)> = [(1, 921), (2, 915), (9, 1231), (10, 1230)]

test "it's lowest at the right notch for nine in ten of the twelve dishes' hidden turns" {
  set_time_limit(12m)
  number = each(0..menu.course_count)
  expect times_right(number) == by_course[number]

  turn_counts = List.filled_by(menu.course_count, course => 100 * menu.dish(course).turn_count)
  expect 10 * by_course.sum() >= 9 * turn_counts.sum()
}

test "it's right a little less often on the specials" {
  set_time_limit(12m)
  (special, count) = each(by_special)
  expect times_right(menu.course_count + special - 1) == count
}

test "a rim with no specks beside it has no crease" {
  paddle = Paddle { hub: Point { x: 0, y: 0 }, radius: 500 }
  expect sharpness([], [], paddle) == 0 and sharpness([paddle.hub], [paddle.hub], paddle) == 0
}
