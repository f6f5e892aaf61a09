import ../rules/puzzle { Puzzle }
import ../rules/rings { Rings }
import ./menu

test "Buttered Fly can be served by taking its tip's word" {
  var hidden = menu.dish(7).stirrer.scramble(6, 0)
  var puzzle = Puzzle(menu.picture_of(7).homes, hidden, Frozen.of(Rings()))
  apart = hidden.find_last_where(turn => not turn.paddle.overlaps(hidden[5].paddle))
    else panic("none are apart")
  if tip(7).contains("either order") { hidden.swap(apart, 5) }
  for turn in reverse hidden { puzzle.turn(turn.reversed()) }
  expect puzzle.stew.is_restored()
}
