// The page's state, and all the ways in which a player can change it.
import shading { Vec2 }
import storage
import widgets/dialog
import ./play/game { Game }
import ./play/menu { Seed }
import ./play/progress { Progress }
import ./rules/rings { Rings }
import ./sound

// These take a moment to work out, so all the dishes share them.
var rings = Frozen.of(Rings())

pub live progress = storage.slot("progress", Progress {})
pub live has_sound = storage.slot("sound", true)

pub var game = Game(@progress.value.first_unserved(), new_seed(), @rings)

task save_stars {
  run while @game.phase == :served

  (number, stars) = (@game.number, @game.puzzle.stars())
  @progress.change(it => it.record(number, stars))
}

// A dish is stirred differently each time that it's cooked.
fn new_seed() -> Seed { Random.below(menu.seed_count) }

pub fn step(seconds: F32) {
  @game.step(seconds)
  for cue in @game.take_cues() {
    if @has_sound.value { sound.play(cue) }
  }
}

pub fn toggle_sound() { @has_sound.set(not @has_sound.value) }

pub fn press(at: Vec2) { @game.press(at) }

pub fn point(at: Vec2) { @game.point(at) }

pub fn release() { @game.release() }

pub fn nudge(notches: Int) { @game.nudge(notches) }

pub fn choose_along(places: Int) { @game.choose_along(places) }

pub fn begin() { @game.begin() }

pub fn undo() { @game.undo() }

pub fn take_hint() { @game.take_hint() }

pub fn replay() { @game.replay() }

pub action cook(number: Size) {
  skip if running

  if @game.phase == :playing and not @game.puzzle.moves.is_empty() {
    has_agreed = await dialog.confirm(
      "Throw out this dish?",
      detail: "You'll lose your moves, and it will be stirred differently next time.",
      accept: "Throw it out",
      decline: "Keep unstirring",
      is_destructive: true,
    )
    if not has_agreed { return }
  }

  @game = Game(number, new_seed(), @rings)
}
