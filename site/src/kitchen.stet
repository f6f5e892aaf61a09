// The page's state, and all the ways in which a player can change it.
import shading { Vec2 }
import widgets/dialog
import ./address
import ./play/attempt { has_moves }
import ./play/game { Game }
import ./play/menu { Seed }
import ./presence
import ./rules/paddles { Turn }
import ./rules/rings { Rings }
import ./saving/fridge
import ./saving/saving
import ./saving/settings
import ./saving/stars
import ./sound

// These take a moment to work out, so all the dishes share them.
var rings = Frozen.of(Rings())

pub var game = opening_game()

// The game's attempt as it was when this tab last saved it, or resumed it.
var kept = @game.attempt

// A remark that's shown for a few seconds.
pub var notice: Text? = none

pub action say(words: Text) {
  restart if running

  @notice = words
  await sleep(8s)

  // In a small window the pot shifts as the words go, which would take a knob from under the hand.
  while @game.controls.is_held { await sleep(1s) }
  @notice = none
}

fn opening_game() -> Game {
  if address.link() is some(link) {
    return resumed(link.number) else Game(link.number, link.seed, @rings)
  }

  if fridge.last_played() is some(number) and resumed(number) is some(last) { return last }
  ordered(stars.progress.first_unserved())
}

// The page has opened on the link's dish, and on its attempt if there is one.
task follow_link {
  run while not presence.has_left

  link = address.link() else {
    if address.has_link() { say("That link isn't a dish.") }
    address.drop_link()
    return
  }

  if @game.phase == :plated { return }
  if @game.puzzle.hidden != menu.dish(link.number).scramble(link.seed)
      and await throw_out("You'll lose your moves, and get the link's scramble instead.") {
    @kept = none
    @game = Game(link.number, link.seed, @rings)
  } else {
    switch_to(@game)
  }
}

// Throws out the dish's attempt, unless it has moves and the player would rather keep them. They
// may be another tab's.
fn throw_out(detail: Str) -> Bool {
  if has_moves(@game.attempt) or has_moves(fridge.attempt_at(@game.number, @rings)) {
    if not await ask("Throw out this dish?", detail, "Throw it out") { return false }
  }

  fridge.keep(@game.number, none)
  true
}

fn ask(question: Str, detail: Str, accept: Str) -> Bool {
  await dialog.confirm(
    question,
    detail: detail,
    accept: accept,
    decline: "Keep unstirring",
    is_destructive: true,
  )
}

fn resumed(number: Size) -> Game? {
  attempt = try fridge.attempt_at(number, @rings)
  Game.resume(number, attempt, @rings, is_unaided: fridge.is_unaided(number, attempt.seed))
}

// How many hidden turns have been found, for each dish that has an attempt.
pub fn found_by_dish() -> Map<Size, Size> {
  var found = Map<Size, Size>()
  for number in fridge.attempted() {
    if fridge.attempt_at(number, @rings)?.puzzle(number, [], @rings) is some(puzzle) {
      found[number] = puzzle.found
    }
  }

  found
}

fn ordered(number: Size) -> Game { resumed(number) else Game(number, new_seed(number), @rings) }

// A dish is stirred differently each time that it's cooked, and is worth three stars if it can be.
// The first few have so few scrambles that they might all have been paid for.
fn new_seed(number: Size, unlike: [Turn] = []) -> Seed {
  var tries = 0
  loop {
    seed = Random.below(menu.seed_count)
    if menu.dish(number).scramble(seed) == unlike { continue }
    tries += 1
    if tries > 100 or fridge.paid_for(number, seed).is_empty() { return seed }
  }
}

// Every change to a game goes through here, so that none is left unsaved.
fn play(change: fn(edit Game)) {
  if presence.has_left { return }
  was_unaided = @game.is_unaided
  pass_on_switch()
  change(edit @game)
  if was_unaided and not @game.is_unaided { fridge.set_unaided(@game.number, @game.seed, false) }
  if @game.attempt != @kept { save() }
}

fn save() {
  before = replace(edit @kept, @game.attempt)
  stored = fridge.attempt_at(@game.number, @rings)
  saving.share_aid(edit @game, stored, before)
  saving.record(@game, stored, before)

  // A dish that has something to save is no longer plated.
  address.drop_link()
}

fn pass_on_switch() {
  claim before Game.show_crease(_, is_on) {
    if is_on { last presence.can_see_pot() returned true }
  }

  @game.show_crease(settings.shows_crease and presence.can_see_pot())
}

// Keys and the pointer don't play a dish that can't be seen.
fn play_in_sight(change: fn(edit Game)) {
  if presence.can_see_pot() { play(change) }
}

// Nor does the answer to a question that was asked while it could be.
task withdraw_questions {
  run while not presence.has_pot

  start_over.stop()
  stir_afresh.stop()
}

// The game hears of the switch with each change, but Crease can't wait for a frame that may not
// come.
fn heed_switch() {
  play((edit _) => {})
}

// A hidden tab shows no Crease until its next frame.
task follow_switch {
  restart on settings.shows_crease, presence.has_pot

  heed_switch()
}

fn switch_to(take next: Game) {
  @kept = next.attempt
  @game = next
  heed_switch()
  address.drop_link()
  if @kept is not none { fridge.set_last_played(@game.number) }
}

pub fn step(seconds: F32) {
  play((edit it) => it.step(seconds))
  for cue in @game.take_cues() {
    if settings.has_sound { sound.play(cue) }
  }
}

pub fn press(at: Vec2) { play_in_sight((edit it) => it.press(at)) }

pub fn point(from: Vec2, to: Vec2) { play_in_sight((edit it) => it.point(from, to)) }

// A paddle can be let go of at any time.
pub fn release() { play((edit it) => it.release()) }

pub fn nudge(notches: Int) { play_in_sight((edit it) => it.nudge(notches)) }

pub fn choose_along(places: Int) { play_in_sight((edit it) => it.choose_along(places)) }

pub fn begin() { play_in_sight((edit it) => it.begin()) }

pub fn undo() { play_in_sight((edit it) => it.undo()) }

pub fn take_hint() {
  claim before Game.take_hint(_) { presence.can_see_pot() returned true }

  play_in_sight((edit it) => it.take_hint())
}

pub fn replay() { play_in_sight((edit it) => it.replay()) }

// A paddle that's still moving finishes its turn first, so that it's kept too.
pub fn cook(number: Size) {
  play((edit it) => it.finish_turning())
  switch_to(ordered(number))
}

pub action start_over() {
  skip if running

  play((edit it) => it.finish_turning())
  detail = "You'll lose your moves, and the stew will be as it was stirred. Paid stars stay paid."
  if has_moves(@game.attempt) and not await ask("Start over?", detail, "Take back my moves") {
    return
  }

  play((edit it) => it.start_over())
}

pub action stir_afresh() {
  skip if running

  play((edit it) => it.finish_turning())
  if @game.phase != :playing { return }
  if await throw_out("You'll lose your moves, and it will be stirred differently.") {
    switch_to(Game(@game.number, new_seed(@game.number, unlike: @game.puzzle.hidden), @rings))
  }
}
