import ../rules/puzzle { Puzzle }
import ../rules/rings { Rings }
import ./menu { Seed }

test "hidden turns can't be undone out of order, even if their paddles are apart" {
  var hidden = menu.dish(7).scramble(0)
  var puzzle = Puzzle(menu.picture_of(7).homes, hidden, Frozen.of(Rings()))
  apart = hidden.find_last_where(turn => not turn.paddle.overlaps(hidden[5].paddle))
    else panic("none are apart")
  hidden.swap(apart, 5)
  for turn in reverse hidden { puzzle.turn(turn.reversed()) }
  expect not puzzle.stew.is_restored()
}

fn is_borne_out(words: Str, hidden: [Turn]) -> Bool {
  is_chain = List
    .filled_by(hidden.size - 1, k => hidden[k].paddle.overlaps(hidden[k + 1].paddle))
    .all(overlaps => overlaps)
  if words.contains("cuts across the other") { return hidden.size == 2 and is_chain }
  if words.contains("overlaps the one before") { return is_chain }
  if words.contains("turned twice") {
    return Set.of(hidden.map(turn => turn.paddle)).size == hidden.size - 1
  }

  // These say nothing of the hidden turns. Any other tip needs a line above.
  words.contains("Crease")
    or words.contains("line up")
    or words.contains("Undo puts it back")
    or words.contains("nothing has bent")
}

test "what a dish's tip says of its hidden turns is true" (seed: Seed) {
  for number in 1..=menu.course_count {
    dish = menu.dish(number)
    for shows_crease in [true, false] {
      expect is_borne_out(tip(number, shows_crease), dish.scramble(seed))
    }
  }
}

test "no tip mentions Crease while it's switched off, and the other tips stay as they are" {
  number = each(0..30)
  expect not tip(number, false).lower_ascii().contains("crease")
  expect tip(number, true).contains("Crease") or tip(number, false) == tip(number, true)
}
