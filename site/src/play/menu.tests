import ../food/ingredients { Ingredient }
import ../rules/paddles { Turn }
import ../rules/puzzle { Puzzle }
import ../rules/rings { Rings }
import ./knobs { Knob }

expect List.filled_by(15, number => dish(number).turn_count)
  == [1, 2, 3, 3, 4, 4, 5, 6, 7, 8, 9, 10, 10, 10, 11]

expect dish(500) == Dish { title: "Chef's Special No. 489", stirrer: :six, turn_count: 14 }
expect Stirrer.all.all(stirrer => stirrer.paddles().size <= Knob.all.size)

test "every dish has carrots, peas and rice, and plenty for each paddle to move" {
  set_time_limit(2m)
  number = each(0..course_count + 4)
  (picture, rings) = (picture_of(number), Rings())
  for ingredient in [Ingredient.carrot, :pea, :rice] {
    expect picture.pieces.any(piece => piece.ingredient == ingredient)
  }

  for paddle in dish(number).stirrer.paddles() {
    expect picture.homes.count(home => Turn { paddle, notches: 1 }.carry(home, rings) != home)
      > 2000
  }
}

test "every dish is scrambled until the first of its hidden turns has been undone" {
  set_time_limit(2m)
  number = each(0..course_count + 4)
  hidden = dish(number).stirrer.scramble(dish(number).turn_count, number)
  var puzzle = Puzzle(picture_of(number).homes, hidden, Frozen.of(Rings()))
  for turn in reverse hidden {
    expect not puzzle.stew.is_restored()
    puzzle.turn(turn.reversed())
  }

  expect puzzle.stew.is_restored()
}
