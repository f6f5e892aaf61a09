import ../rules/paddles { Turn }
import ../rules/rings { Rings }
import ./menu { Seed }

// A dish's stew before it's stirred, and the turns that this seed hides in it.
fn unstirred_dish(number: Size, seed: Seed) -> (Stew, List<Turn>) {
  stew = Stew(menu.picture_of(number).homes, Frozen.of(Rings()))
  (stew, menu.dish(number).scramble(seed))
}

test "Streaks reads 1 for the picture, and more after each hidden turn" {
  set_time_limit(2m)
  (picture, hidden) = unstirred_dish(each(0..menu.course_count + 10), each(0..4))
  var stew = copy picture
  expect length(stew) == 1.0
  for turn in hidden {
    before = length(stew)
    stew.turn(turn)
    expect length(stew) > before
  }
}

// Streaks once the last hidden turn has been undone, and at each of the 24 notches past that.
fn readings_past_the_right_notch(number: Size, seed: Seed) -> List<F64> {
  (picture, hidden) = unstirred_dish(number, seed)
  var stew = copy picture, readings = List<F64>()
  for turn in hidden[..hidden.size - 1] { stew.turn(turn) }

  last = hidden[hidden.size - 1]
  for _ in 0..=24 {
    readings.push(length(stew))
    stew.turn(Turn { ..last, notches: -last.notches.sign() })
  }

  readings
}

// README.md gives these figures, so change it if they change.
test "Streaks can be lowest far past the right notch, as early as the third dish" {
  sunflower = readings_past_the_right_notch(2, 2)
  expect [0, 4, 7].map(past => sunflower[past].to_fixed(2)) == ["1.91", "1.86", "1.73"]
  for (number, seed, lowest_at) in [(2, 2, 7), (10, 2, 13), (19, 86, 16)] {
    readings = readings_past_the_right_notch(number, seed)
    expect readings.min() == readings[lowest_at]
  }
}
