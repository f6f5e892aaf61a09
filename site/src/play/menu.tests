import random
import ../food/ingredients { Ingredient }
import ../rules/puzzle { Puzzle }
import ../rules/rings { Rings }
import ./knobs { Knob }

// The first ten specials have every pairing of a pot and a number of turns that later ones do.
const kinds_of_dish = course_count + 10

expect List.filled_by(kinds_of_dish, number => dish(number).turn_count)
  == [1, 2, 3, 3, 4, 4, 5, 6, 7, 8, 9, 10, 10, 10, 11, 11, 12, 12, 13, 13, 14, 14]

expect dish(500) == Dish { title: "Chef's Special No. 489", stirrer: :six, turn_count: 14 }
expect Stirrer.all.all(stirrer => stirrer.paddles().size <= Knob.all.size)

test "every dish has carrots, peas and rice, and plenty for each paddle to move" {
  set_time_limit(2m)
  number = each(0..kinds_of_dish)
  (picture, rings) = (picture_of(number), Rings())
  for ingredient in [Ingredient.carrot, :pea, :rice] {
    expect picture.pieces.any(piece => piece.ingredient == ingredient)
  }

  for paddle in dish(number).stirrer.paddles() {
    expect picture.homes.count(home => Turn { paddle, notches: 1 }.carry(home, rings) != home)
      > 2000
  }
}

test "every dish is scrambled until the first of its hidden turns has been undone" {
  set_time_limit(2m)
  number = each(0..kinds_of_dish)
  hidden = dish(number).scramble(number)
  var puzzle = Puzzle(picture_of(number).homes, hidden, Frozen.of(Rings()))
  for turn in reverse hidden {
    expect not puzzle.stew.is_restored()
    puzzle.turn(turn.reversed())
  }

  expect puzzle.stew.is_restored()
}

test "on a hundred seeds, each dish starts with a tenth of its specks far from home" {
  set_time_limit(2m)
  number = each(List.filled_by(kinds_of_dish, k => k) + [100, 501, 9999])
  (homes, rings) = (picture_of(number).homes, Frozen.of(Rings()))

  // Specks don't affect each other, so a sample of them will do.
  sample = List.filled_by(500, k => homes[k * homes.size / 500])
  var rng = random.new(number)
  for _ in 0..100 {
    hidden = dish(number).scramble(rng.below(seed_count))
    specks = Puzzle(sample, hidden, rings).stew.specks
    offsets = List.filled_by(sample.size, k => specks[k].offset_from(sample[k]))
    expect offsets.count(offset => offset.length_squared() > 50 * 50) >= 50
  }
}
