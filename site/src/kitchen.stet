// The game that's on the stove. It's changed by `play`, and replaced by `switch_to`.
import ./address
import ./orders
import ./play/game { Game }
import ./presence
import ./saving/chance
import ./saving/fridge
import ./saving/saving
import ./saving/settings
import ./sound

pub var game = orders.opening_game()

// The game's attempt as it was when this tab last saved it, or resumed it.
var kept = @game.attempt

// All play goes through here, by the player or by the passing of time, so none is left unsaved.
pub fn play(change: fn(edit Game)) {
  if presence.has_left { return }
  update_crease()
  watch_for_aid(change)
  if @game.attempt != @kept { save() }
}

// Makes a change, and tells the browser if that costs the game its chance of an eye.
fn watch_for_aid(change: fn(edit Game)) {
  was_unaided = @game.is_unaided
  change(edit @game)
  if was_unaided and not @game.is_unaided { chance.give_up(@game.number, @game.seed) }
}

fn save() {
  before = replace(edit @kept, @game.attempt)
  stored = orders.attempt_at(@game.number)
  saving.save_game(edit @game, stored, before)
  saving.save_slots()

  // A dish that has something to save is no longer plated.
  address.drop_link()
}

// The game shows Crease only while the switch is on and the player can see the pot.
fn update_crease() {
  claim before Game.show_crease(_, is_on) {
    if is_on { last presence.can_see_pot() returned true }
  }

  is_wanted_in_sight = settings.wants_crease and presence.can_see_pot()
  watch_for_aid((edit it) => it.show_crease(is_wanted_in_sight))
}

// Each frame updates Crease, but the switch and the GPU can't wait for one that may not come. A tab
// that was hidden does wait, and shows no Crease until then.
task update_crease_between_frames {
  restart on settings.wants_crease, presence.has_pot

  update_crease()
}

pub fn step(seconds: F32) {
  play((edit it) => it.step(seconds))
  for cue in @game.take_cues() {
    if settings.has_sound { sound.play(cue) }
  }
}

// Whatever leaves a dish or asks about its moves does this first, so that a paddle which is still
// moving has its turn kept too.
pub fn finish_turning() { play((edit it) => it.finish_turning()) }

pub fn cook(number: Size) {
  finish_turning()
  switch_to(orders.ordered(number))
}

// A link stays in the address bar only while its dish is plated, so only that game `keeps_link`.
pub fn switch_to(take next: Game, keeps_link: Bool = false) {
  @kept = next.attempt
  @game = next
  update_crease()
  if not keeps_link { address.drop_link() }
  if @kept is not none { fridge.set_last_played(@game.number) }
}
