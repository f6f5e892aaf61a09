// Saves a game, in the browser's storage. That's used in two ways, and each holds on to what the
// browser refuses, so that play can go on, and tries it again at the next save.
//
// - The stars and the settings are slots. Each is one value under a fixed key, which the page's
//   views follow from tab to tab. A slot itself holds a value that was refused.
// - The fridge has the keys that come and go with each dish and scramble. A slot can't do that,
//   since its key is fixed and can't be removed, so the fridge has its own list of refusals.
import ../play/attempt { Attempt, to_keep }
import ../play/game { Game }
import ./chance
import ./fridge
import ./settings
import ./stars

pub live has_failed = fridge.has_failed or stars.has_failed or settings.has_failed

// A save has two halves, `share_aid` and then `record`, since aid decides what a dish is served
// with. In both, the game's attempt has changed from `before`, and `stored` is the one that the
// browser had as the save began, which may be another tab's.

// The game and the browser each take in the payments, glances and hints that the other knows of.
pub fn share_aid(edit game: Game, stored: Attempt?, before: Attempt?) {
  // A payment costs the eye, so it comes first.
  share_payments(edit game)
  chance.share(edit game, stored, before)
}

// Keeps the attempt, or what it was served with.
pub fn record(game: Game, stored: Attempt?, before: Attempt?) {
  keep_attempt(game, stored, before)
  if game.phase == :served { stars.note(game.number, game.puzzle.stars()) }
  if game.is_served_by_eye() { fridge.give_eye(game) }

  // The slots try their refusals again here, as the fridge has with each write.
  stars.save()
  settings.retry()
}

fn share_payments(edit game: Game) {
  game.add_paid(fridge.paid_for(game.number, game.seed))
  for hidden_turn in game.puzzle.bought { fridge.pay(game.number, game.seed, hidden_turn) }
}

fn keep_attempt(game: Game, stored: Attempt?, before: Attempt?) {
  now = game.attempt
  fridge.keep(game.number, to_keep(stored, before, now))

  // A pointer that only passes over the pot chooses paddles, but that isn't playing.
  if before?.moves != now?.moves or before?.goal != now?.goal {
    fridge.set_last_played(game.number)
  }
}
