// The sentence or two that tell a player what's going on.
import ../rules/paddles { Turn }
import ./game { Game }
import ./knobs { Knob }

pub fn for_game(game: Game) -> Text {
  if game.hint() is some(turn) { return for_hint(game, turn) }
  match game.phase {
    :plated if game.number == 0 => "This stew is so thick that stirring backward undoes stirring forward, down to the last speck."
    :plated => "Take a good look. It won't stay this way."
    :covering | :stirring => "No peeking…"
    :playing => tip(game.number, game.shows_crease)
    :replaying => "Here's what happened under the lid, and how it comes undone."
    :served => {
      cheer = if game.is_served_by_eye() { "Served by eye!" } else { "Served!" }
      "{cheer} Every speck is home, after {game.puzzle.moves.size.with_noun("move")}."
    }
  }
}

fn for_hint(game: Game, turn: Turn) -> Text {
  knob = Knob.all[game.controls.number_of(turn.paddle)]
  way = if turn.notches > 0 { "clockwise" } else { "counterclockwise" }
  "Drag the {knob.name} paddle {turn.notches.abs().with_noun("notch", "notches")} {way}."
}

table tip(number: Size, shows_crease: Bool) -> Str {
  1 | _     => "Undo the last turn first. Its swirl is a whole circle, and cuts across the other."
  2 | true  => "Wind the way that shortens the streaks, and let go where Crease is lowest."
  2 | false => "Wind the way that shortens the streaks, and let go where the rows line up."
  3 | _     => "One of these paddles was turned twice, so don't unwind it all at once."
  4 | true  => "Streaks can lead you past the right notch. Crease is usually lowest right on it."
  4 | false => "Streaks can lead you past the right notch. Look for the rows to line up at the rim."
  5 | _     => "Trying a paddle is free, and Undo puts it back. A star buys a hint to a hidden turn."
  7 | _     => "Each hidden turn overlaps the one before, so look next beside your last find."
  _ | _     => "Which paddle was turned last? Look for a circle that nothing has bent."
}
