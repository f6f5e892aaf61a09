// Opens a dish, on its attempt if the fridge has one, and otherwise freshly plated.
import ./address
import ./play/attempt { Attempt }
import ./play/game { Game }
import ./play/menu { Seed }
import ./rules/paddles { Turn }
import ./rules/rings { Rings }
import ./saving/chance
import ./saving/fridge
import ./saving/stars

// These take a moment to work out, so all the dishes share them.
var rings = Frozen.of(Rings())

// The game that the page opens on. For a link, that's the dish's attempt even if it's at another
// scramble, until `questions.follow_link` has settled which to keep.
pub fn opening_game() -> Game {
  if address.link() is some(link) {
    return resumed(link.number) else plated(link.number, link.seed)
  }

  if fridge.last_played() is some(number) and resumed(number) is some(last) { return last }
  ordered(stars.progress.first_unserved())
}

pub fn ordered(number: Size) -> Game { resumed(number) else plated(number, new_seed(number)) }

pub fn plated(number: Size, seed: Seed) -> Game { Game(number, seed, @rings) }

fn resumed(number: Size) -> Game? {
  attempt = try attempt_at(number)
  Game.resume(number, attempt, @rings, is_unaided: chance.is_kept(number, attempt.seed))
}

pub fn attempt_at(number: Size) -> Attempt? { fridge.attempt_at(number, @rings) }

// A dish is stirred differently each time that it's cooked, and is worth three stars if it can be.
// The first few have so few scrambles that they might all have been paid for.
pub fn new_seed(number: Size, unlike: [Turn] = []) -> Seed {
  var tries = 0
  loop {
    seed = Random.below(menu.seed_count)
    if menu.dish(number).scramble(seed) == unlike { continue }
    tries += 1
    if tries > 100 or fridge.paid_for(number, seed).is_empty() { return seed }
  }
}

// How many hidden turns have been found, for each dish that has an attempt.
pub fn found_by_dish() -> Map<Size, Size> {
  var found = Map<Size, Size>()
  for number in fridge.attempted() {
    if attempt_at(number)?.puzzle(number, [], @rings) is some(puzzle) {
      found[number] = puzzle.found
    }
  }

  found
}
