// One dish from start to finish: it's shown, stirred under a lid, unstirred by hand, and served.
import shading { Vec2, saturate }
import ../food/picture { Picture }
import ../rules/lattice { pot_radius }
import ../rules/paddles { Turn }
import ../rules/puzzle { Puzzle }
import ../rules/rings { Rings }
import ../rules/stew { Stew }
import ./attempt { Attempt }
import ./controls { Controls }
import ./menu { Seed }
import ./readings { Readings }

part aid

pub type Phase = plated | covering | stirring | playing | served | replaying

// Something that has just happened, and is worth a sound.
pub type Cue = rattle | notch(streak_length: F64) | found | served

// The fastest that a crank turns, in notches a second.
const hand_speed = 36
const replay_speed = 6

// The lid rattles for this long for each hidden turn.
pub const rattle_seconds = 0.4

// A hidden turn that the player has undone.
pub data Find { paddle_number: Int, seconds_ago: F32 = 0 }

pub type Game {
  // The dish's place in the menu, counting from 0.
  pub readonly number: Size,
  pub readonly seed: Seed,
  pub readonly picture: Frozen<Picture>,
  pub readonly puzzle: Puzzle,
  pub readonly controls: Controls,
  pub readonly phase: Phase,
  pub readonly phase_seconds: F32 = 0,

  // From 0 for specks to 1 for whole vegetables.
  pub readonly crispness: F32,

  // From 0 when it's out of sight to 1 when it's on the pot.
  pub readonly lid: F32 = 0,

  // Whether Crease is on show whenever the dish is in play.
  pub readonly shows_crease: Bool = false,

  // Whether the dish can still be served by eye. aid.stet has all that ends this.
  pub readonly is_unaided: Bool,
  pub readonly latest_find: Find? = none,

  // How things stood when the paddles were last still.
  pub readonly attempt: Attempt?,

  // This is private so that the page only gets Crease by way of `crease_on_show`.
  readings: Readings,

  // The stew that's seen while the dish is plated, served or replayed.
  showpiece: Stew,

  // The turns that a replay has yet to give the showpiece.
  script: List<Turn> = [],
  cues: List<Cue> = [],
}
  // Any turns that bring every speck home win the dish, and nothing else does.
  claim (@phase is :served | :replaying) == (@puzzle.stew.specks == @picture.homes)
  claim @puzzle.stew.homes == @picture.homes

  // It stays the dish that the menu describes.
  claim @controls.paddles() == menu.dish(@number).stirrer.paddles()
  claim @puzzle.hidden.size == menu.dish(@number).turn_count
  claim @puzzle.hidden == menu.dish(@number).scramble(@seed)
  claim @picture.homes == menu.picture_of(@number).homes

  // Each hidden turn is one that the player could make, with a crank of this pot.
  claim every turn in @puzzle.hidden {
    @controls.paddles().has(turn.paddle) and 3 <= turn.notches.abs() <= 7
  }

  // So is each turn of the way home, and each move that Undo would take back.
  claim every turn in @puzzle.stew.tangle { @controls.paddles().has(turn.paddle) }
  claim every turn in @puzzle.moves { @controls.paddles().has(turn.paddle) }

  // Nothing can be turned until the stirring is over.
  claim if @phase is :plated | :covering | :stirring { @puzzle.moves.is_empty() }

  // There's an attempt from the start of the stirring until the dish is served.
  claim (@attempt is none) == (@phase is :plated | :served | :replaying)

  // The first dish's hint is free.
  claim if @number == 0 { @puzzle.bought.is_empty() }

  // A dish that can still be served by eye has no Crease or hint on show, and all three stars.
  claim if @is_unaided {
    @number > 0
      and not (@shows_crease and @phase == :playing)
      and @puzzle.goal is none
      and @puzzle.bought.is_empty()
  }

  // Nothing wipes out a glance or a hint.
  claim every method { old @is_unaided or not @is_unaided }

  // Nothing but those and a paid star costs the eye, by the five methods of aid.stet. Time alone
  // does only by lifting the lid, which `step` does by way of `rattle`.
  claim every method except [show_crease, lift_lid, take_hint, add_paid, note_aid, step, rattle] {
    @is_unaided == old @is_unaided
  }

pub fn Game.new(number: Size, seed: Seed, rings: Frozen<Rings>) -> Game {
  claim result.number == number and result.seed == seed and result.phase == :plated
  claim result.is_unaided == (number > 0)

  dish = menu.dish(number)
  picture = Frozen.of(menu.picture_of(number))
  puzzle = Puzzle(picture.homes, dish.scramble(seed), rings)
  var controls = Controls(dish.stirrer.paddles())

  // The first dish's hint is on from the start.
  if number == 0 { controls.choose(controls.number_of(puzzle.hidden[0].paddle)) }
  set_out(number, seed, picture, puzzle, controls)
}

// The answer is none if the attempt is impossible. Whether it `is_unaided` is kept apart from it.
pub fn Game.resume(
  number: Size,
  attempt: Attempt,
  rings: Frozen<Rings>,
  is_unaided: Bool = false,
) -> Game? {
  // It comes back straight into play, with no lid, sparkle or chime.
  claim if result is some(game) {
    game.number == number
      and game.seed == attempt.seed
      and game.phase == :playing
      and game.lid == 0
      and game.latest_find is none
      and game.cues.is_empty()
  }

  claim if result is some(game) {
    attempt.describes(game.puzzle, number)
      and game.controls.chosen == attempt.chosen
      and game.puzzle.stew.rings.value == rings.value
      and game.is_unaided == (is_unaided and number > 0 and attempt.goal is none)
  }

  picture = Frozen.of(menu.picture_of(number))
  puzzle = try attempt.puzzle(number, picture.homes, rings)
  if puzzle.stew.is_restored() { return none }
  controls =
    Controls(menu.dish(number).stirrer.paddles(), moves: puzzle.moves, chosen: attempt.chosen)
  set_out(number, attempt.seed, picture, puzzle, controls, attempt: attempt, is_unaided: is_unaided)
}

// Every game is built here. It's in play if it has an attempt, and otherwise plated.
fn set_out(
  number: Size,
  seed: Seed,
  take picture: Frozen<Picture>,
  take puzzle: Puzzle,
  take controls: Controls,
  take attempt: Attempt? = none,
  is_unaided: Bool = true,
) -> Game {
  // The parts are all of this dish and seed, and the puzzle is yet to be solved.
  spec pot = menu.dish(number).stirrer.paddles()
  proved require picture.homes == menu.picture_of(number).homes and controls.paddles() == pot
  proved require puzzle.hidden == menu.dish(number).scramble(seed)
  proved require puzzle.hidden.size == menu.dish(number).turn_count
  proved require puzzle.stew.homes == picture.homes and not puzzle.stew.is_restored()
  proved require every turn in puzzle.stew.tangle { pot.has(turn.paddle) }
  proved require every turn in puzzle.moves { pot.has(turn.paddle) }

  // There are no moves before the stirring, and no star is paid yet but for a hint that's on.
  proved require attempt is not none or puzzle.moves.is_empty()
  proved require puzzle.bought.is_empty() or (number > 0 and puzzle.goal is not none)

  Game {
    number,
    seed,
    phase: if attempt is none { :plated } else { :playing },
    crispness: if attempt is none { 1 } else { 0 },
    is_unaided: is_unaided and number > 0 and puzzle.goal is none,
    attempt,
    readings: Readings(puzzle.stew, controls.crank().paddle),
    showpiece: Stew(picture.homes, puzzle.stew.rings),
    picture,
    puzzle,
    controls,
  }
}

// A game that's resumed has the specks, moves, way home, hint, chosen paddle and chance of an eye
// that it was left with.
pub proof fn coming_back_changes_nothing(left: Game) {
  require left.phase == :playing

  spec attempt = Attempt(left.seed, left.puzzle, left.controls)
  claim if Game.resume(left.number, attempt, left.puzzle.stew.rings, is_unaided: left.is_unaided)
      is some(back) {
    back.puzzle.stew.specks == left.puzzle.stew.specks
      and back.puzzle.moves == left.puzzle.moves
      and back.puzzle.stew.tangle == left.puzzle.stew.tangle
      and back.hint() == left.hint()
      and back.controls.chosen == left.controls.chosen
      and back.is_unaided == left.is_unaided
  }
}

pub fn Game.visible_stew(self) -> read Stew {
  claim if @phase == :playing { result.specks == @puzzle.stew.specks }

  if @phase is :stirring | :playing { @puzzle.stew } else { @showpiece }
}

pub fn Game.streak_length(self) -> F64 { @readings.streak_length }

// The first dish is a lesson, so its hint is always on, and free.
pub fn Game.hint(self) -> Turn? {
  claim if result is some(turn) {
    @puzzle.stew.leads_home(turn) and @controls.paddles().has(turn.paddle)
  }

  if @phase != :playing { return none }
  if @number == 0 { @puzzle.stew.next_turn_home() } else { @puzzle.hint() }
}

// ## Input

pub fn Game.begin(edit self) {
  if @phase != :plated { return }
  (@phase, @phase_seconds, @attempt) = (:covering, 0, Attempt(@seed, @puzzle, @controls))
}

pub fn Game.press(edit self, at: Vec2) {
  if @controls.number_at(at) is some(paddle_number) { @choose(paddle_number) }
  if @phase == :playing { @controls.grab(at) } else if at.length() < F32(pot_radius) { @begin() }
}

// Just pointing at a paddle chooses it, so that it's clear which one a press would take.
pub fn Game.point(edit self, from: Vec2, to: Vec2) {
  if @phase != :playing { return }
  @controls.drag(from, to)
  if @controls.is_at_rest() and @controls.number_at(to) is some(paddle_number) {
    @choose(paddle_number)
  }
}

pub fn Game.release(edit self) { @controls.release() }

// Winds the chosen paddle without a hand on it.
pub fn Game.nudge(edit self, notches: Int) {
  if @phase == :playing {
    @controls.wind(Turn { paddle: @controls.crank().paddle, notches })
  }
}

pub fn Game.choose_along(edit self, places: Int) {
  @choose((@controls.chosen + places).floor_mod(@controls.cranks.size))
}

pub fn Game.undo(edit self) {
  @finish_turning()
  if @phase == :playing and @puzzle.begin_undo() is some(turn) {
    @take_crank(@controls.number_of(turn.paddle))
    @controls.wind(turn)
  }
}

pub fn Game.start_over(edit self) {
  // Every move is taken back, on the same scramble, and no star comes back with them.
  claim if @phase == :playing { @puzzle.moves.is_empty() and @puzzle.hint() is none }
  claim @puzzle.hidden == old @puzzle.hidden and @puzzle.stars() == old @puzzle.stars()

  @finish_turning()
  if @phase != :playing { return }
  @puzzle.start_over()
  @controls = Controls(menu.dish(@number).stirrer.paddles(), chosen: @controls.chosen)
  if @hint() is some(turn) { @controls.choose(@controls.number_of(turn.paddle)) }
  @latest_find = none
  @measure_stew()
  @note_attempt()
}

// Shows the hidden turns with the lid off, and then takes them back.
pub fn Game.replay(edit self) {
  if @phase != :served { return }
  @script = @puzzle.hidden + @puzzle.hidden.reversed().map(Turn.reversed)
  @enter(:replaying)
}

// The crank that's being left settles first, so that it gets the credit for what it has undone.
fn Game.choose(edit self, paddle_number: Int) {
  if paddle_number == @controls.chosen { return }
  @finish_turning()
  if @phase != :playing { return }
  @take_crank(paddle_number)
  @note_attempt()
}

fn Game.note_attempt(edit self) {
  proved require @phase == :playing

  @attempt = Attempt(@seed, @puzzle, @controls)
}

fn Game.take_crank(edit self, paddle_number: Int) {
  @controls.choose(paddle_number)
  @readings.move_to(@puzzle.stew, @controls.crank().paddle)
}

// Whatever moves the specks does this afterward.
fn Game.measure_stew(edit self) { @readings = Readings(@puzzle.stew, @controls.crank().paddle) }

pub fn Game.finish_turning(edit self) {
  if @phase != :playing { return }
  @controls.finish()
  @play(0)
}

// ## Time

pub fn Game.step(edit self, seconds: F32) {
  claim @is_unaided == (old @is_unaided and @crease_on_show() is none)

  last_step = @phase_seconds
  @phase_seconds += seconds
  if edit @latest_find is some(find) { find.seconds_ago += seconds }
  match @phase {
    :plated => {}
    :covering => if @lid == 1 { @enter(:stirring) }
    :stirring => @rattle(last_step)
    :playing => @play(seconds)
    :served => _ = @controls.step(seconds, hand_speed)
    :replaying => if @crispness == 0 { @follow_script(seconds) }
  }

  is_covered = @phase == :stirring or (@phase == :covering and @phase_seconds > 1.1)
  @lid = approach(@lid, is_covered, seconds / 0.7)
  @crispness = approach(@crispness, @phase is :plated | :served, seconds / 0.9)
}

pub fn Game.take_cues(edit self) -> List<Cue> { replace(edit @cues, []) }

fn approach(level: F32, is_rising: Bool, amount: F32) -> F32 {
  saturate(if is_rising { level + amount } else { level - amount })
}

// Beginning and winning don't go through here, since the attempt has to change with the phase. Nor
// does lifting the lid, which may cost the eye.
fn Game.enter(edit self, phase: Phase) {
  proved require (phase is :served | :replaying) == (@phase is :served | :replaying)
  proved require phase is not :plated | :playing and @phase != :plated
  proved require if phase is :covering | :stirring { @puzzle.moves.is_empty() }

  (@phase, @phase_seconds) = (phase, 0)
}

fn Game.rattle(edit self, since: F32) {
  proved require @phase == :stirring

  (before, now) = (since / rattle_seconds, @phase_seconds / rattle_seconds)
  if now >= F32(@puzzle.hidden.size) {
    @lift_lid()
  } else if now.ceil() > before.ceil() {
    @cues.push(:rattle)
  }
}

// A dish is won at the moment that it's restored, even if the hand was going to wind on past.
fn Game.play(edit self, seconds: F32) {
  proved require @phase == :playing

  // Sounds that start together add up, so there's at most a click and a chime.
  claim @cues.size <= old @cues.size + 2

  // Found is never out of date while the paddles are still.
  claim if @phase == :playing and @controls.is_at_rest() { @puzzle.found == @puzzle.undone() }

  // The attempt is of this very moment if they're still, and otherwise stays as it was.
  claim if @phase == :playing {
    @attempt
      == (if @controls.is_at_rest() { Attempt(@seed, @puzzle, @controls) } else { old @attempt })
  }

  // It chimes once each time that it rises, and then the chosen paddle sparkles.
  claim @cues.count(cue => cue is :found)
    == (old @cues).count(cue => cue is :found)
      + (if @puzzle.found > old @puzzle.found { 1 } else { 0 })
  claim if @puzzle.found > old @puzzle.found {
    @controls.is_at_rest() and @latest_find?.paddle_number == @controls.chosen
  }

  turns = @controls.step(seconds, hand_speed)
  for turn in turns {
    // No earlier notch has won the dish, and the pot has the same cranks.
    invariant @phase == :playing and @controls.paddles() == old @controls.paddles()

    @pass_notch(turn)
    if @phase == :served { break }
  }

  if not turns.is_empty() {
    @measure_stew()
    @cues.push(:notch(@streak_length()))
  }

  if @phase == :served {
    @controls.halt()
    @celebrate(:served)
  } else if @controls.is_at_rest() {
    if @puzzle.pause() { @celebrate(:found) }
    @note_attempt()
  }
}

// A longer turn could jump over the notch that wins.
fn Game.pass_notch(edit self, turn: Turn) {
  proved require @phase == :playing and turn.notches.abs() == 1
  proved require @controls.paddles().has(turn.paddle)
  claim @phase is :playing | :served and @controls.paddles() == old @controls.paddles()
  claim every i, speck in old @puzzle.stew.specks {
    @puzzle.stew.specks[i] == turn.carry(speck, old @puzzle.stew.rings.value)
  }

  // This goes for the first dish's hint too, which isn't the puzzle's.
  claim if @phase == :playing
      and (old self).hint() is some(whole)
      and whole.paddle == turn.paddle
      and whole != turn {
    @hint() is some(rest)
      and rest.paddle == whole.paddle
      and rest.notches == whole.notches - turn.notches
  }

  @puzzle.turn(turn)
  if @puzzle.stew.is_restored() { (@phase, @phase_seconds, @attempt) = (:served, 0, none) }
}

fn Game.celebrate(edit self, cue: Cue) {
  @latest_find = Find { paddle_number: @controls.chosen }
  @cues.push(cue)
}

fn Game.follow_script(edit self, seconds: F32) {
  proved require @phase == :replaying

  for turn in @controls.step(seconds, replay_speed) { @showpiece.turn(turn) }
  if not @controls.is_at_rest() { return }
  if @script.is_empty() { @enter(:served) } else { @controls.wind(@script.remove(0)) }
}
