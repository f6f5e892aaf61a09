// Keeps a game's chance of an eye in step with the browser's copy, which belongs to the scramble
// and is shared by every tab. They meet at just these three moments. What costs a game its chance
// is in play/aid.stet.
import ../play/attempt { Attempt }
import ../play/game { Game }
import ../play/menu { Seed }
import ./fridge

// When an attempt is resumed, it has the chance only if the browser says so.
pub fn is_kept(number: Size, seed: Seed) -> Bool { fridge.is_unaided(number, seed) }

// When a game loses it, so does the browser. That can't wait for a save, since a glance doesn't
// change the attempt.
pub fn give_up(number: Size, seed: Seed) { fridge.set_unaided(number, seed, false) }

// At each save, both lose it if either has. But "Stir it up" wipes out the browser's glances and
// hints, unless another tab has this scramble in play.
pub fn share(edit game: Game, stored: Attempt?, before: Attempt?) {
  is_fresh = before is none
    and stored.map(it => menu.dish(game.number).scramble(it.seed)) != game.puzzle.hidden
  if not is_fresh and not is_kept(game.number, game.seed) { game.note_aid() }
  fridge.set_unaided(game.number, game.seed, game.is_unaided)
}
