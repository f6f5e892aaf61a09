// The game that's on the stove. It's changed by `play`, and replaced by `switch_to`.
import ./address
import ./orders
import ./play/game { Game }
import ./presence
import ./saving/fridge
import ./saving/saving
import ./saving/settings
import ./sound

pub var game = orders.opening_game()

// The game's attempt as it was when this tab last saved it, or resumed it.
var kept = @game.attempt

// Every change to a game goes through here, so that none is left unsaved.
pub fn play(change: fn(edit Game)) {
  if presence.has_left { return }
  was_unaided = @game.is_unaided
  pass_on_switch()
  change(edit @game)
  if was_unaided and not @game.is_unaided { fridge.set_unaided(@game.number, @game.seed, false) }
  if @game.attempt != @kept { save() }
}

fn save() {
  before = replace(edit @kept, @game.attempt)
  stored = orders.attempt_at(@game.number)
  saving.share_aid(edit @game, stored, before)
  saving.record(@game, stored, before)

  // A dish that has something to save is no longer plated.
  address.drop_link()
}

fn pass_on_switch() {
  claim before Game.show_crease(_, is_on) {
    if is_on { last presence.can_see_pot() returned true }
  }

  @game.show_crease(settings.shows_crease and presence.can_see_pot())
}

// The game hears of the switch with each change, but Crease can't wait for a frame that may not
// come.
fn heed_switch() {
  play((edit _) => {})
}

// A hidden tab shows no Crease until its next frame.
task follow_switch {
  restart on settings.shows_crease, presence.has_pot

  heed_switch()
}

pub fn step(seconds: F32) {
  play((edit it) => it.step(seconds))
  for cue in @game.take_cues() {
    if settings.has_sound { sound.play(cue) }
  }
}

// Whatever leaves a dish or asks about its moves does this first, so that a paddle which is still
// moving has its turn kept too.
pub fn finish_turning() { play((edit it) => it.finish_turning()) }

pub fn cook(number: Size) {
  finish_turning()
  switch_to(orders.ordered(number))
}

// A link stays in the address bar only while its dish is plated, so only that game `keeps_link`.
pub fn switch_to(take next: Game, keeps_link: Bool = false) {
  @kept = next.attempt
  @game = next
  heed_switch()
  if not keeps_link { address.drop_link() }
  if @kept is not none { fridge.set_last_played(@game.number) }
}
