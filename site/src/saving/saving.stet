// Saves a game, in the browser's storage. That's used in two ways, and each holds on to what the
// browser refuses, so that play can go on, and tries it again at the next save.
//
// - The stars and the settings are slots. Each is one value under a fixed key, which the page's
//   views follow from tab to tab. A slot itself holds a value that was refused.
// - The fridge has the keys that come and go with each dish and scramble. A slot can't do that,
//   since its key is fixed and can't be removed, so the fridge has its own list of refusals.
import ../play/attempt { Attempt, to_keep }
import ../play/game { Game }
import ./chance
import ./fridge
import ./settings
import ./stars

pub live has_failed = fridge.has_failed or stars.has_failed or settings.has_failed

// The first half of a save. The game's attempt has changed from `before`, and `stored` is the one
// that the browser had as the save began, which may be another tab's.
pub fn save_game(edit game: Game, stored: Attempt?, before: Attempt?) {
  // A payment costs the eye, so it comes first. Both decide what a dish is served with, so they
  // come before the awards.
  share_payments(edit game)
  chance.share(edit game, stored, before)
  keep_attempt(game, stored, before)
  if game.phase == :served { stars.note(game.number, game.puzzle.stars()) }
  if game.is_served_by_eye() { fridge.give_eye(game) }
}

// The second half writes any new stars, and tries the slots' refusals again, as the fridge has its
// own with each write. It's apart because a slot can't be used while the page's game is being
// edited, and only reading the game here would have it copied at every save.
pub fn save_slots() {
  stars.save()
  settings.retry()
}

// The game and the browser each take in the payments that the other knows of.
fn share_payments(edit game: Game) {
  game.add_paid(fridge.paid_for(game.number, game.seed))
  for hidden_turn in game.puzzle.bought { fridge.pay(game.number, game.seed, hidden_turn) }
}

fn keep_attempt(game: Game, stored: Attempt?, before: Attempt?) {
  now = game.attempt
  fridge.keep(game.number, to_keep(stored, before, now))

  // A pointer that only passes over the pot chooses paddles, but that isn't playing.
  if before?.moves != now?.moves or before?.goal != now?.goal {
    fridge.set_last_played(game.number)
  }
}
