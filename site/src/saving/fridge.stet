// Where the leftovers are kept: attempts, payments, eyes and the dish last played. Each has a key
// of its own in the browser's storage, so that one which is spoiled is dropped alone, and two tabs
// only clash over the very same thing. Keys count dishes from 1, as the page does.
import json
import storage
import ../play/attempt { Attempt }
import ../play/game { Game }
import ../play/menu { Seed }
import ../rules/rings { Rings }
import ./stars

// This goes up whenever an attempt or an eye may have changed, in any tab.
pub var changes = 0
live other_tabs = storage.watch("attempt/", on.outside_change: @changes += 1)
live other_tabs_eyes = storage.watch("eye/", on.outside_change: @changes += 1)

// What the browser has refused to save, by its key. It stands only as long as the browser still has
// the text that it was `replacing`, since anything else is another tab's later work.
data Unsaved { text: Text?, replacing: Text? }
var unsaved = Map<Text, Unsaved>()

pub live has_failed = not @unsaved.is_empty()

fn read(key: Str) -> Text? {
  stored = Storage.get(:local, key)
  if @unsaved.get(key) is some(mine) and mine.replacing == stored { mine.text } else { stored }
}

// Whatever was refused before is tried again too.
fn write(key: Str, text: Text?) {
  // No eye is ever taken away.
  proved require text is not none or not key.starts_with("eye/")

  @unsaved[key] = Unsaved { text, replacing: Storage.get(:local, key) }
  var refused = Map<Text, Unsaved>()
  for name, mine in @unsaved {
    if mine.text == mine.replacing or Storage.get(:local, name) != mine.replacing { continue }
    if not Storage.set(:local, name, mine.text) { refused[name] = mine }
  }

  @unsaved = refused
}

fn attempt_key(number: Size) -> Text { "attempt/{number + 1}" }

// One that's unreadable or impossible counts as none, as does one at a dish that nothing leads to.
pub fn attempt_at(number: Size, rings: Frozen<Rings>) -> Attempt? {
  if not stars.progress.can_reach(number) { return none }
  attempt = try json.try_decode<Attempt>(try read(attempt_key(number)))
  if attempt.puzzle(number, [], rings) is none { none } else { attempt }
}

// The dishes that have something kept as an attempt, which may yet be spoiled.
pub fn attempted() -> List<Size> { dishes_under("attempt/") }

fn dishes_under(prefix: Str) -> List<Size> {
  keys = Storage.keys(:local) + @unsaved.keys()
  keys.filter_map(key => number_of(try key.strip_prefix(prefix)))
}

pub fn keep(number: Size, attempt: Attempt?) {
  @changes += 1
  write(attempt_key(number), attempt.map(kept => json.encode(kept)))
}

// Two seeds can hide the same turns, so a scramble is known by those, as in "3/1-5,0-5,2+7".
fn scramble_name(number: Size, seed: Seed) -> Text {
  dish = menu.dish(number)
  paddles = dish.stirrer.paddles()
  turns = dish.scramble(seed).map(turn => {
    paddle_number = paddles.find(turn.paddle) else panic("the pot has no such paddle")
    "{paddle_number}{if turn.notches > 0 { "+" } else { "" }}{turn.notches}"
  })

  "{number + 1}/{turns.join(",")}"
}

// A payment is just a key that's there, with the number of its hidden turn at the end.
fn paid_prefix(number: Size, seed: Seed) -> Text { "paid/{scramble_name(number, seed)}/" }

// The hidden turns of a scramble that have cost a star, counting from 1.
pub fn paid_for(number: Size, seed: Seed) -> List<Size> {
  prefix = paid_prefix(number, seed)
  List
    .filled_by(menu.dish(number).turn_count, k => Size(k + 1))
    .filter(k => read("{prefix}{k}") is not none)
}

pub fn pay(number: Size, seed: Seed, hidden_turn: Size) {
  write("{paid_prefix(number, seed)}{hidden_turn}", "paid")
}

// This key is there while a scramble has had no glance or hint since it was stirred up. It's apart
// from the attempt, which another tab may overwrite, and a browser that's full can still remove it.
fn unaided_key(number: Size, seed: Seed) -> Text { "unaided/{scramble_name(number, seed)}" }

pub fn is_unaided(number: Size, seed: Seed) -> Bool { read(unaided_key(number, seed)) is not none }

pub fn set_unaided(number: Size, seed: Seed, is_so: Bool) {
  write(unaided_key(number, seed), if is_so { "so far" } else { none })
}

// An eye is just a key that's there. Among the stars it could be overwritten, by a tab that saves
// at the same moment or that still has an older page.
pub fn give_eye(game: Game) {
  proved require game.is_served_by_eye()

  @changes += 1
  write("eye/{game.number + 1}", "won")
}

pub fn dishes_with_eyes() -> List<Size> { dishes_under("eye/") }

pub fn last_played() -> Size? { number_of(try read("last-played")) }

pub fn set_last_played(number: Size) { write("last-played", "{number + 1}") }

fn number_of(dish: Str) -> Size? { Size.of(try dish.parse_digits(10) - 1) }
