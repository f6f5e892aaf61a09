// Where the leftovers are kept: the browser's storage. Each thing has a key of its own, so that one
// which is spoiled is dropped alone, and two tabs only clash over the very same thing. Keys count
// dishes from 1, as the page does.
import json
import ./play/attempt { Attempt }
import ./rules/rings { Rings }

fn read(key: Str) -> Text? { Storage.get(:local, key) }

fn write(key: Str, text: Text?) { _ = Storage.set(:local, key, text) }

fn attempt_key(number: Size) -> Text { "attempt/{number + 1}" }

// One that's unreadable or impossible counts as none.
pub fn attempt_at(number: Size, rings: Frozen<Rings>) -> Attempt? {
  attempt = try json.try_decode<Attempt>(try read(attempt_key(number)))
  if attempt.puzzle(number, [], rings) is none { none } else { attempt }
}

pub fn keep(number: Size, attempt: Attempt?) {
  write(attempt_key(number), attempt.map(kept => json.encode(kept)))
}

pub fn last_played() -> Size? { number_of(try read("last-played")) }

pub fn set_last_played(number: Size) { write("last-played", "{number + 1}") }

fn number_of(dish: Str) -> Size? { Size.of(try dish.parse_digits(10) - 1) }
