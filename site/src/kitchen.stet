// The page's state, and all the ways in which a player can change it.
import json
import shading { Vec2 }
import storage
import widgets/dialog
import ./address
import ./fridge
import ./play/attempt { Attempt, has_moves, to_keep }
import ./play/game { Game }
import ./play/menu { Seed }
import ./play/progress { Progress }
import ./presence
import ./rules/paddles { Turn }
import ./rules/puzzle { Stars }
import ./rules/rings { Rings }
import ./sound

// These take a moment to work out, so all the dishes share them.
var rings = Frozen.of(Rings())

pub live progress =
  storage.slot("progress", Progress {}, shows_notice: false, on.outside_change: save_stars())

pub live has_sound = storage.slot("sound", true, shows_notice: false)
pub live shows_crease = storage.slot("show-crease", true, shows_notice: false)

pub live wont_save =
  fridge.has_failed or @progress.has_failed or @has_sound.has_failed or @shows_crease.has_failed

// The stars that have been won in this tab, by dish.
var won = Map<Size, Stars>()

pub var game = opening_game()

// The game's attempt as it was when this tab last saved it, or resumed it.
var kept = @game.attempt

// A remark that's shown for a few seconds.
pub var notice: Text? = none

pub action say(words: Text) {
  restart if running

  @notice = words
  await sleep(8s)

  // In a small window the pot shifts as the words go, which would take a knob from under the hand.
  while @game.controls.is_held { await sleep(1s) }
  @notice = none
}

fn opening_game() -> Game {
  if address.link() is some(link) {
    return resumed(link.number) else Game(link.number, link.seed, @rings)
  }

  if fridge.last_played() is some(number) and resumed(number) is some(last) { return last }
  ordered(@progress.value.first_unserved())
}

// The page has opened on the link's dish, and on its attempt if there is one.
task follow_link {
  run while not presence.has_left

  link = address.link() else {
    if address.has_link() { say("That link isn't a dish.") }
    address.drop_link()
    return
  }

  if @game.phase == :plated { return }
  if @game.puzzle.hidden != menu.dish(link.number).scramble(link.seed)
      and await throw_out("You'll lose your moves, and get the link's scramble instead.") {
    @kept = none
    @game = Game(link.number, link.seed, @rings)
  } else {
    switch_to(@game)
  }
}

// Throws out the dish's attempt, unless it has moves and the player would rather keep them. They
// may be another tab's.
fn throw_out(detail: Str) -> Bool {
  if has_moves(@game.attempt) or has_moves(attempt_at(@game.number)) {
    if not await ask("Throw out this dish?", detail, "Throw it out") { return false }
  }

  fridge.keep(@game.number, none)
  true
}

fn ask(question: Str, detail: Str, accept: Str) -> Bool {
  await dialog.confirm(
    question,
    detail: detail,
    accept: accept,
    decline: "Keep unstirring",
    is_destructive: true,
  )
}

fn attempt_at(number: Size) -> Attempt? {
  if @progress.value.can_reach(number) { fridge.attempt_at(number, @rings) } else { none }
}

fn resumed(number: Size) -> Game? {
  attempt = try attempt_at(number)
  Game.resume(number, attempt, @rings, is_unaided: fridge.is_unaided(number, attempt.seed))
}

// How many hidden turns have been found, for each dish that has an attempt.
pub fn found_by_dish() -> Map<Size, Size> {
  var found = Map<Size, Size>()
  for number in fridge.attempted() {
    if attempt_at(number)?.puzzle(number, [], @rings) is some(puzzle) {
      found[number] = puzzle.found
    }
  }

  found
}

fn ordered(number: Size) -> Game { resumed(number) else Game(number, new_seed(number), @rings) }

// A dish is stirred differently each time that it's cooked, and is worth three stars if it can be.
// The first few have so few scrambles that they might all have been paid for.
fn new_seed(number: Size, unlike: [Turn] = []) -> Seed {
  var tries = 0
  loop {
    seed = Random.below(menu.seed_count)
    if menu.dish(number).scramble(seed) == unlike { continue }
    tries += 1
    if tries > 100 or fridge.paid_for(number, seed).is_empty() { return seed }
  }
}

// Every change to a game goes through here, so that none is left unsaved.
fn play(change: fn(edit Game)) {
  if presence.has_left { return }
  was_unaided = @game.is_unaided
  pass_on_switch()
  change(edit @game)
  if was_unaided and not @game.is_unaided { fridge.set_unaided(@game.number, @game.seed, false) }
  if @game.attempt != @kept { save(replace(edit @kept, @game.attempt)) }
}

fn pass_on_switch() {
  claim before Game.show_crease(_, is_on) {
    if is_on { last presence.can_see_pot() returned true }
  }

  @game.show_crease(@shows_crease.value and presence.can_see_pot())
}

// Keys and the pointer don't play a dish that can't be seen.
fn play_in_sight(change: fn(edit Game)) {
  if presence.can_see_pot() { play(change) }
}

// Nor does the answer to a question that was asked while it could be.
task withdraw_questions {
  run while not presence.has_pot

  start_over.stop()
  stir_afresh.stop()
}

// The game hears of the switch with each change, but Crease can't wait for a frame that may not
// come.
fn heed_switch() {
  play((edit _) => {})
}

// A hidden tab shows no Crease until its next frame.
task follow_switch {
  restart on @shows_crease.value, presence.has_pot

  heed_switch()
}

fn save(before: Attempt?) {
  number = @game.number
  stored = attempt_at(number)

  // Serving is a change too, so the stars allow for what any tab has paid up to then.
  @game.add_paid(fridge.paid_for(number, @game.seed))
  for hidden_turn in @game.puzzle.bought { fridge.pay(number, @game.seed, hidden_turn) }

  // So does the eye, for glances and hints. "Stir it up" wipes those out, unless another tab has
  // this scramble in play.
  is_fresh =
    before is none and stored.map(it => menu.dish(number).scramble(it.seed)) != @game.puzzle.hidden
  if not is_fresh and not fridge.is_unaided(number, @game.seed) { @game.note_aid() }
  fridge.set_unaided(number, @game.seed, @game.is_unaided)
  fridge.keep(number, to_keep(stored, before, @kept))

  // A pointer that only passes over the pot chooses paddles, but that isn't playing.
  if before?.moves != @kept?.moves or before?.goal != @kept?.goal { fridge.set_last_played(number) }
  address.drop_link()
  if @game.phase == :served {
    @won[number] = max(@game.puzzle.stars(), @won.get(number) else 1)
  }

  if @game.is_served_by_eye() { fridge.give_eye(@game) }
  save_stars()
  if @has_sound.has_failed { @has_sound.set(@has_sound.value) }
  if @shows_crease.has_failed { @shows_crease.set(@shows_crease.value) }
}

// A save may be refused, or be overwritten by another tab's that comes at the same moment. Once one
// has been refused, the slot's own `change` stops taking in other tabs' stars.
fn save_stars() {
  is_saved = @won.all((number, stars) => @progress.value.stars(number) >= stars)
  if is_saved and not @progress.has_failed { return }
  var newest = json.try_decode<Progress>(Storage.get(:local, "progress") else "") else Progress {}
  for number, stars in @won { newest.record(number, stars) }
  @progress.set(newest)
}

fn switch_to(take next: Game) {
  @kept = next.attempt
  @game = next
  heed_switch()
  address.drop_link()
  if @kept is not none { fridge.set_last_played(@game.number) }
}

pub fn step(seconds: F32) {
  play((edit it) => it.step(seconds))
  for cue in @game.take_cues() {
    if @has_sound.value { sound.play(cue) }
  }
}

pub fn toggle_sound() { @has_sound.set(not @has_sound.value) }

pub fn show_crease(is_on: Bool) { @shows_crease.set(is_on) }

pub fn press(at: Vec2) { play_in_sight((edit it) => it.press(at)) }

pub fn point(from: Vec2, to: Vec2) { play_in_sight((edit it) => it.point(from, to)) }

// A paddle can be let go of at any time.
pub fn release() { play((edit it) => it.release()) }

pub fn nudge(notches: Int) { play_in_sight((edit it) => it.nudge(notches)) }

pub fn choose_along(places: Int) { play_in_sight((edit it) => it.choose_along(places)) }

pub fn begin() { play_in_sight((edit it) => it.begin()) }

pub fn undo() { play_in_sight((edit it) => it.undo()) }

pub fn take_hint() {
  claim before Game.take_hint(_) { presence.can_see_pot() returned true }

  play_in_sight((edit it) => it.take_hint())
}

pub fn replay() { play_in_sight((edit it) => it.replay()) }

// A paddle that's still moving finishes its turn first, so that it's kept too.
pub fn cook(number: Size) {
  play((edit it) => it.finish_turning())
  switch_to(ordered(number))
}

pub action start_over() {
  skip if running

  play((edit it) => it.finish_turning())
  detail = "You'll lose your moves, and the stew will be as it was stirred. Paid stars stay paid."
  if has_moves(@game.attempt) and not await ask("Start over?", detail, "Take back my moves") {
    return
  }

  play((edit it) => it.start_over())
}

pub action stir_afresh() {
  skip if running

  play((edit it) => it.finish_turning())
  if @game.phase != :playing { return }
  if await throw_out("You'll lose your moves, and it will be stirred differently.") {
    switch_to(Game(@game.number, new_seed(@game.number, unlike: @game.puzzle.hidden), @rings))
  }
}
