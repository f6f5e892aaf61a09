// The most stars that each dish has been served with, in any tab.
import json
import storage
import ../play/progress { Progress }
import ../rules/puzzle { Stars }

const key = "progress"

live slot = storage.slot(key, Progress {}, shows_notice: false, on.outside_change: save())

pub live progress = @slot.value
pub live has_failed = @slot.has_failed

// The stars that have been won in this tab, by dish. Every dish's stars are under the one key, so
// another tab that saves at the same moment can overwrite these, and they have to be put back.
var won = Map<Size, Stars>()

// They're written by the next `save`.
pub fn note(number: Size, stars: Stars) { @won[number] = max(stars, @won.get(number) else 1) }

// Adds this tab's stars to the browser's, if any are missing there or were refused.
pub fn save() {
  is_saved = @won.all((number, stars) => @progress.stars(number) >= stars)
  if is_saved and not @has_failed { return }
  var newest = in_browser()
  for number, stars in @won { newest.record(number, stars) }
  @slot.set(newest)
}

// The slot can't be asked for this. Once a save has been refused, it holds on to its own value, and
// neither its `change` nor its `read_again` takes in the stars that other tabs have saved since.
fn in_browser() -> Progress {
  json.try_decode<Progress>(Storage.get(:local, key) else "") else Progress {}
}
