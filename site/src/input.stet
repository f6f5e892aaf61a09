// What the pointer, the keys and the buttons of play do to the game.
import shading { Vec2 }
import ./kitchen
import ./play/game { Game }
import ./presence

// They don't play a dish that can't be seen.
fn play_in_sight(change: fn(edit Game)) {
  if presence.can_see_pot() { kitchen.play(change) }
}

pub fn press(at: Vec2) { play_in_sight((edit it) => it.press(at)) }

pub fn point(from: Vec2, to: Vec2) { play_in_sight((edit it) => it.point(from, to)) }

// A paddle can be let go of at any time.
pub fn release() { kitchen.play((edit it) => it.release()) }

pub fn nudge(notches: Int) { play_in_sight((edit it) => it.nudge(notches)) }

pub fn choose_along(places: Int) { play_in_sight((edit it) => it.choose_along(places)) }

pub fn begin() { play_in_sight((edit it) => it.begin()) }

pub fn undo() { play_in_sight((edit it) => it.undo()) }

pub fn take_hint() {
  claim before Game.take_hint(_) { presence.can_see_pot() returned true }

  play_in_sight((edit it) => it.take_hint())
}

pub fn replay() { play_in_sight((edit it) => it.replay()) }
