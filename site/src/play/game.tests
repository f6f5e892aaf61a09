import json
import random
import shading { direction, vec2 }
import ../food/picture { position }
import ../rules/paddles { Notches, Paddle }
import ./crank { notch_angle }
import ./creases
import ./knobs { Knob }

fn run_for(edit game: Game, seconds: Int) {
  for _ in 0..seconds * 30 { game.step(1.0 / 30.0) }
}

fn started(number: Size, seed: Seed = 7) -> Game {
  var game = Game(number, seed, Frozen.of(Rings()))
  game.begin()
  run_for(edit game, 8)
  game
}

fn drag_around(edit game: Game, turn: Turn) {
  path = List.filled_by(21, k => {
    position(turn.paddle.hub) + direction(F32(turn.notches * k) * notch_angle / 20) * 150
  })

  for k in 1..path.size { game.point(path[k - 1], path[k]) }
}

fn hold_and_wind(edit game: Game, turn: Turn) {
  game.press(position(turn.paddle.hub) + vec2(150, 0))
  drag_around(edit game, turn)
}

fn wind_by_hand(edit game: Game, turn: Turn) {
  hold_and_wind(edit game, turn)
  game.release()
  run_for(edit game, 2)
}

test "the stew is only scrambled while the lid hides it" {
  var game = Game(0, 7, Frozen.of(Rings()))
  run_for(edit game, 5)
  expect game.phase == :plated and game.crispness == 1

  game.press(vec2(0, 0))
  while game.visible_stew().is_restored() { game.step(0.05) }
  expect game.lid == 1 and game.crispness == 0
  run_for(edit game, 5)
  expect game.phase == :playing and game.lid == 0
}

test "undoing the hidden turns by hand serves the dish, even if the last is wound too far" {
  var game = started(2)
  for k, turn in reverse copy game.puzzle.hidden {
    expect game.phase == :playing and game.crispness == 0
    wind_by_hand(edit game, Turn { ..turn, notches: turn.notches * (if k == 0 { -3 } else { -1 }) })
  }

  expect game.phase == :served and game.crispness == 1 and game.puzzle.stew.is_restored()
}

test "a crank that jumps past the winning notch, as another is chosen, still serves the dish" {
  var game = started(0)
  turn = game.puzzle.hidden[0]
  game.nudge(-2 * turn.notches)
  game.choose_along(1)
  game.nudge(3)
  run_for(edit game, 2)
  expect game.phase == :served and game.puzzle.moves == [turn.reversed()]
}

test "the streaks shorten with each hidden turn that's undone, and lengthen the other way" {
  var game = started(each(1, 4, 7))
  for turn in reverse copy game.puzzle.hidden {
    before = game.streak_length()
    wind_by_hand(edit game, turn)
    expect game.streak_length() > before
    wind_by_hand(edit game, Turn { ..turn, notches: -2 * turn.notches })
    expect game.streak_length() < before
  }

  expect game.streak_length() == 1.0
}

test "undoing twice in a hurry takes back two moves exactly" {
  var game = started(2)
  before = game.puzzle.stew.specks
  wind_by_hand(edit game, Turn { paddle: game.controls.cranks[0].paddle, notches: 9 })
  wind_by_hand(edit game, Turn { paddle: game.controls.cranks[1].paddle, notches: -2 })
  game.undo()
  game.step(0.05)
  game.undo()
  run_for(edit game, 2)
  expect game.puzzle.stew.specks == before and game.puzzle.moves.is_empty()
}

type Key = left | right | up | down | undo

test "keys make the same moves as a plain model, however they fall between frames" (
  presses: List<(Key, Bool)>,
) {
  set_time_limit(12m)
  var game = started(7), chosen = 0, moves = List<(Int, Notches)>()
  for (key, is_frame_due) in presses {
    way = if key is :right | :down { 1 } else { -1 }
    match key {
      :left | :right => {
        game.nudge(way)
        var notches = way
        if moves.last() is some((paddle_number, so_far)) and paddle_number == chosen {
          notches += so_far
          _ = moves.pop()
        }

        if notches != 0 { moves.push((chosen, notches)) }
      }
      :up | :down => {
        game.choose_along(way)
        chosen = (chosen + way + 5) % 5
      }
      :undo => {
        game.undo()
        if moves.pop() is some((paddle_number, _)) { chosen = paddle_number }
      }
    }

    if is_frame_due { game.step(0.03) }
  }

  run_for(edit game, 10)
  expect game.controls.chosen == chosen
  expect game.puzzle.moves.map(move => (game.controls.number_of(move.paddle), move.notches))
    == moves
}

test "a replay passes through the scrambled stew, ignores the hand, and ends served" {
  var game = started(1)
  scrambled = game.puzzle.stew.specks
  for turn in reverse copy game.puzzle.hidden { wind_by_hand(edit game, turn.reversed()) }

  game.replay()
  var has_shown_scramble = false
  for _ in 0..150 {
    game.press(vec2(300, 200))
    game.nudge(1)
    game.step(0.1)
    if game.visible_stew().specks == scrambled { has_shown_scramble = true }
  }

  expect has_shown_scramble and game.phase == :served and game.visible_stew().is_restored()
  expect game.puzzle.moves.size == 2
}

test "there's a sound for each hidden turn, each notch, each find and the win" {
  var game = started(1)
  rattles = game.take_cues()
  expect rattles == [:rattle, :rattle]
  for k, turn in reverse copy game.puzzle.hidden {
    wind_by_hand(edit game, turn.reversed())
    cues = game.take_cues()
    expect cues.count(cue => cue is :notch(_)) == turn.notches.abs()
    expect cues.last() == (if k == 0 { Cue.served } else { Cue.found })
  }
}

fn anywhere(edit rng: random.Rng) -> Vec2 {
  vec2(F32(rng.between(-1200, 1200)), F32(rng.between(-1200, 1200)))
}

fn fumble(edit game: Game, edit rng: random.Rng) {
  at = anywhere(edit rng)
  match rng.below(12) {
    0 => game.press(at)
    1..=3 => game.point(anywhere(edit rng), at)
    4 => game.release()
    5 => game.nudge(rng.between(-1, 1))
    6 => game.choose_along(rng.between(-1, 1))
    7 => game.undo()
    8 => game.take_hint()
    else => game.step(0.1)
  }
}

test "replays show the hidden turns and end at the picture, straight after a win and through any input" {
  set_time_limit(2m)
  number = each(0..8)
  var rng = random.new(number), game = started(number)
  for turn in reverse copy game.puzzle.hidden {
    game.choose_along(game.controls.number_of(turn.paddle) - game.controls.chosen)
    game.nudge(-turn.notches)
  }

  // The winning crank is still moving when the first replay starts.
  while game.phase == :playing { game.step(0.03) }
  for _ in 0..2 {
    game.replay()
    var has_shown_scramble = false
    while game.phase == :replaying {
      fumble(edit game, edit rng)
      if game.visible_stew().tangle == game.puzzle.hidden { has_shown_scramble = true }
    }

    expect has_shown_scramble and game.visible_stew().specks == game.picture.homes
  }
}

test "after any jumble of input, following the hints serves the dish" {
  set_time_limit(2m)
  var rng = random.new(each(0..8)), game = started(7)
  for _ in 0..300 { fumble(edit game, edit rng) }
  for _ in 0..100 {
    game.take_hint()
    wind_by_hand(edit game, game.hint() else break)
  }

  expect game.phase == :served and game.puzzle.stew.specks == game.picture.homes
}

fn apart_from(game: Game, turn: Turn) -> List<Paddle> {
  game.controls.cranks.map(crank => crank.paddle).filter(paddle => not paddle.overlaps(turn.paddle))
}

test "a hint outlasts undoing a move on the far side of the pot" {
  var game = started(11)
  last = game.puzzle.hidden[9]
  wind_by_hand(edit game, Turn { paddle: apart_from(game, last)[0], notches: 2 })
  game.take_hint()
  game.undo()
  run_for(edit game, 2)
  expect game.hint() == last.reversed() and game.puzzle.stars() == 2
}

test "a hidden turn is found even though a paddle on the far side has been left turned" {
  var game = started(11)
  last = game.puzzle.hidden[9]
  wind_by_hand(edit game, Turn { paddle: apart_from(game, last)[0], notches: 2 })
  wind_by_hand(edit game, last.reversed())
  expect game.puzzle.found == 1
    and game.latest_find?.paddle_number == game.controls.number_of(last.paddle)
}

test "a find counts, and sparkles on its own paddle, if another is taken before it has settled" {
  var game = started(2)
  last = game.puzzle.hidden[2]
  game.choose_along(game.controls.number_of(last.paddle))
  game.nudge(-last.notches)
  for _ in 0..10 { game.step(1.0 / 30.0) }
  if each(true, false) {
    game.choose_along(1)
  } else {
    game.press(position(game.puzzle.hidden[1].paddle.hub))
  }

  run_for(edit game, 1)
  expect game.puzzle.found == 1
    and game.latest_find?.paddle_number == game.controls.number_of(last.paddle)
}

test "each find is shown once, on its own paddle, by keys or by hand and at any pace" (seed: Int) {
  set_time_limit(12m)
  var rng = random.new(seed), game = started(rng.between(1, 7)), previous: Int? = none
  for count, turn in game.puzzle.hidden.reversed().map(Turn.reversed) {
    (paddle_number, hub) = (game.controls.number_of(turn.paddle), position(turn.paddle.hub))
    is_by_hand = rng.chance(0.5)
    if is_by_hand {
      if rng.chance(0.5) { game.point(hub, hub) }
      game.press(hub + vec2(150, 0))
    } else {
      while game.controls.chosen != paddle_number { game.choose_along(1) }
    }

    game.step(1.0 / 30.0)
    cues = game.take_cues()
    expect game.puzzle.found == count and game.latest_find?.paddle_number == previous
    expect cues.count(cue => cue == :found) == min(count, 1)

    if is_by_hand { drag_around(edit game, turn) } else { game.nudge(turn.notches) }
    for _ in 0..rng.below(2) * 30 { game.step(1.0 / 30.0) }
    game.release()
    for _ in 0..rng.below(3) * 10 { game.step(1.0 / 30.0) }
    previous = paddle_number
  }

  run_for(edit game, 1)
  expect game.phase == :served and game.latest_find?.paddle_number == previous
}

test "cutting a long Undo short makes one click" {
  var game = started(2)
  game.nudge(12)
  run_for(edit game, 2)
  _ = game.take_cues()
  game.undo()
  game.undo()
  cues = game.take_cues()
  expect cues == [Cue.notch(game.streak_length())]
}

// It hides pink 5 counterclockwise, blue 5 counterclockwise, and then yellow 7 clockwise.
fn sunflower() -> Game { started(2, seed: 0) }

fn turn_of(game: Game, knob: Knob, notches: Int) -> Turn {
  Turn { paddle: game.controls.cranks[Int(knob)].paddle, notches }
}

// The paddle that has sparkled in the last two seconds, once for each chime.
fn take_sparkles(edit game: Game) -> List<Knob> {
  chimes = game.take_cues().count(cue => cue == :found)
  if game.latest_find is some(find) and find.seconds_ago < 2 {
    expect chimes > 0
    return List.filled(chimes, Knob.all[find.paddle_number])
  }

  expect chimes == 0
  []
}

fn settle(edit game: Game) -> List<Knob> {
  run_for(edit game, 2)
  take_sparkles(edit game)
}

fn wind(edit game: Game, knob: Knob, notches: Int, sparkles: List<Knob> = []) {
  wind_by_hand(edit game, turn_of(game, knob, notches))
  sparkled = take_sparkles(edit game)
  expect sparkled == sparkles
}

fn press_undo(edit game: Game, sparkles: List<Knob> = []) {
  game.undo()
  sparkled = settle(edit game)
  expect sparkled == sparkles
}

test "Found falls when a find is undone, and the right notch sparkles again" {
  var game = sunflower()
  expect game.puzzle.hidden
    == [turn_of(game, :pink, -5), turn_of(game, :blue, -5), turn_of(game, :yellow, 7)]
  wind(edit game, :yellow, -7, sparkles: [:yellow])
  expect game.puzzle.found == 1
  press_undo(edit game)
  expect game.puzzle.found == 0
  wind(edit game, :yellow, -7, sparkles: [:yellow])
  expect game.puzzle.found == 1
}

test "passing the right notch, or holding the paddle there, isn't a find" {
  var game = sunflower()
  wind(edit game, :yellow, -9)
  expect game.puzzle.found == 0

  hold_and_wind(edit game, turn_of(game, :yellow, 2))
  while_held = settle(edit game)
  expect while_held.is_empty() and game.puzzle.found == 0
  game.release()
  once_let_go = settle(edit game)
  expect once_let_go == [:yellow] and game.puzzle.found == 1
}

test "a player's own turns aren't taken for a hidden one of the same paddle" {
  var game = sunflower()
  wind(edit game, :yellow, -7, sparkles: [:yellow])
  wind(edit game, each(Knob.pink, Knob.blue), 1)
  wind(edit game, :yellow, 1)
  expect game.puzzle.found == 1
  press_undo(edit game)
  expect game.puzzle.found == 1
}

test "after a find, one Undo returns to it, and another takes it back" {
  var game = sunflower()
  start = game.puzzle.stew.specks
  wind(edit game, :yellow, -7, sparkles: [:yellow])
  at_find = game.puzzle.stew.specks
  wind(edit game, :yellow, -2)
  expect game.puzzle.found == 0
  press_undo(edit game, sparkles: [:yellow])
  expect game.puzzle.found == 1 and game.puzzle.stew.specks == at_find
  press_undo(edit game)
  expect game.puzzle.found == 0 and game.puzzle.stew.specks == start
  expect game.puzzle.moves.is_empty()
}

test "winding a find back by hand is a second move" {
  var game = sunflower()
  start = game.puzzle.stew.specks
  wind(edit game, :yellow, -7, sparkles: [:yellow])
  wind(edit game, :yellow, 7)
  expect game.puzzle.stew.specks == start and game.puzzle.found == 0 and game.puzzle.moves.size == 2
  press_undo(edit game, sparkles: [:yellow])
  expect game.puzzle.found == 1 and game.puzzle.moves == [turn_of(game, :yellow, -7)]
}

test "a find still ends its move once a later one has been cancelled or undone" {
  var game = sunflower()
  wind(edit game, :yellow, -7, sparkles: [:yellow])
  wind(edit game, :pink, 2)
  if each(true, false) { wind(edit game, :pink, -2) } else { press_undo(edit game) }
  wind(edit game, :yellow, 1)
  wind(edit game, :yellow, 2)
  expect game.puzzle.moves == [turn_of(game, :yellow, -7), turn_of(game, :yellow, 3)]
}

test "a find that's wound back to before its Undo has settled is a find again" {
  var game = sunflower()
  wind(edit game, :yellow, -7, sparkles: [:yellow])
  game.undo()
  for _ in 0..each(0, 3) { game.step(0.03) }
  wind(edit game, :yellow, -7, sparkles: [:yellow])
  wind(edit game, :yellow, -1)
  expect game.puzzle.moves == [turn_of(game, :yellow, -7), turn_of(game, :yellow, -1)]
}

test "after any jumble of input and finds, an Undo for each move leads back to the start" {
  set_time_limit(2m)
  var rng = random.new(each(0..8)), game = started(11)
  start = game.puzzle.stew.specks
  for finds in 1..=6 {
    while game.puzzle.found < finds {
      wind_by_hand(edit game, game.puzzle.stew.next_turn_home() else panic("it's served"))
    }

    for _ in 0..12 { fumble(edit game, edit rng) }
    game.release()
    run_for(edit game, 2)
  }

  for _ in 0..game.puzzle.moves.size {
    game.undo()
    for _ in 0..rng.below(3) * 10 { game.step(0.03) }
  }

  run_for(edit game, 2)
  expect game.puzzle.moves.is_empty() and game.puzzle.found == 0
  expect game.puzzle.stew.specks == start
}

test "one star leads back through a slip, and on through the last hidden turn" {
  var game = sunflower()
  wind(edit game, :blue, 2)
  game.take_hint()
  expect game.hint() == turn_of(game, :blue, -2)
  wind(edit game, :blue, -2)
  expect game.hint() == turn_of(game, :yellow, -7)
  wind(edit game, :yellow, -7, sparkles: [:yellow])
  expect game.hint() is none and game.puzzle.found == 1 and game.puzzle.stars() == 2
}

test "a hidden turn is paid for once, and stars stop at one" {
  var game = sunflower()
  game.take_hint()
  wind(edit game, :yellow, -7, sparkles: [:yellow])
  press_undo(edit game)
  expect game.hint() is none
  game.take_hint()
  expect game.hint() == turn_of(game, :yellow, -7) and game.puzzle.stars() == 2
  wind(edit game, :yellow, -7, sparkles: [:yellow])
  game.take_hint()
  expect game.hint() == turn_of(game, :blue, 5) and game.puzzle.stars() == 1
  wind(edit game, :blue, 5, sparkles: [:blue])
  game.take_hint()
  expect game.hint() == turn_of(game, :pink, 5) and game.puzzle.stars() == 1
}

test "with every hidden turn found, a free hint leads all the way home" {
  var game = started(7, seed: 1)
  for (knob, notches) in [
    (Knob.yellow, 4),
    (:pink, 5),
    (:yellow, 5),
    (:violet, -3),
    (:turquoise, 3),
  ] {
    wind(edit game, knob, notches, sparkles: [knob])
  }

  wind(edit game, :yellow, 1)
  wind(edit game, :blue, 4, sparkles: [:blue])
  has_slipped_again = each(false, true)
  if has_slipped_again { wind(edit game, :pink, 2) }
  expect game.puzzle.found == 6 and game.phase == :playing

  game.take_hint()
  if has_slipped_again {
    expect game.hint() == turn_of(game, :pink, -2)
    wind(edit game, :pink, -2)
  }

  expect game.hint() == turn_of(game, :yellow, -1)
  wind_by_hand(edit game, turn_of(game, :yellow, -1))
  expect game.phase == :served and game.puzzle.stars() == 3
}

test "a hint that only leads back to the player's own find is free, as Undo is" {
  var game = sunflower()
  wind(edit game, :yellow, -7, sparkles: [:yellow])
  wind(edit game, :yellow, -2)
  game.take_hint()
  expect game.hint() == turn_of(game, :yellow, 2) and game.puzzle.stars() == 3
  wind(edit game, :yellow, 2, sparkles: [:yellow])
  expect game.hint() is none
}

test "a hint to a notch that was only passed costs a star" {
  var game = sunflower()
  wind(edit game, :yellow, -9)
  game.take_hint()
  expect game.hint() == turn_of(game, :yellow, 2) and game.puzzle.stars() == 2
}

fn crease_at(game: Game, paddle_number: Int) -> Int {
  creases.sharpness(
    game.picture.homes,
    game.puzzle.stew.specks,
    game.controls.cranks[paddle_number].paddle,
  )
}

test "Crease is lowest at the right notch, where Streaks leads on past it" {
  var game = started(2, seed: 2), readings = List<(Int, Text)>()
  game.choose_along(Int(Knob.yellow))
  for notch in 0..=18 {
    if notch > 0 { game.nudge(-1) }
    run_for(edit game, 1)
    readings.push((game.readings.crease, game.streak_length().to_fixed(2)))
  }

  expect readings.count(((crease, _)) => crease <= readings[6].0) == 1
  expect [6, 10, 13].map(notch => readings[notch].1) == ["1.91", "1.86", "1.73"]

  game.choose_along(1)
  expect game.readings.crease == crease_at(game, Int(Knob.blue))
    and game.readings.crease != readings[18].0
}

test "Crease is of the chosen paddle and the stew as it is, straight after any input" {
  set_time_limit(2m)
  var rng = random.new(each(0..4)), game = started(7)
  for _ in 0..300 {
    expect game.readings.crease == crease_at(game, game.controls.chosen)
    fumble(edit game, edit rng)
  }
}

test "the first dish begins with the hinted paddle chosen, and no other gives its answer away" {
  var hinted = Set<Int>()
  for seed in 0..6 {
    game = started(0, seed: seed)
    expect game.hint()?.paddle == game.controls.crank().paddle
    expect game.readings.crease == crease_at(game, game.controls.chosen)
    hinted.add(game.controls.chosen)
    expect started(1, seed: seed).controls.chosen == 0
  }

  expect hinted.size == 2
}

fn come_back(game: Game) -> Game {
  text = json.encode(game.attempt else panic("there's no attempt"))
  attempt = json.try_decode<Attempt>(text) else panic("it's unreadable")
  Game.resume(game.number, attempt, game.puzzle.stew.rings) else panic("it was refused")
}

fn expect_alike(a: Game, b: Game) {
  expect a.puzzle.stew.specks == b.puzzle.stew.specks and a.attempt == b.attempt
  expect a.puzzle.moves == b.puzzle.moves and a.puzzle.found == b.puzzle.found
  expect a.controls.cranks == b.controls.cranks and a.controls.chosen == b.controls.chosen
  expect (a.phase, a.hint(), a.readings) == (b.phase, b.hint(), b.readings)
}

// A jumble of input, with some headway among it.
fn dabble(edit game: Game, edit rng: random.Rng) {
  if rng.chance(0.1) and game.puzzle.stew.next_turn_home() is some(turn) {
    game.choose_along(game.controls.number_of(turn.paddle) - game.controls.chosen)
    game.nudge(turn.notches)
  } else {
    fumble(edit game, edit rng)
  }
}

test "leaving with the paddles still and coming back changes nothing, then or in later play" {
  set_time_limit(4m)
  number = each(0, 2, 4, 7, 9, 11, 14, 21)
  var rng = random.new(number), stayed = started(number)
  for _ in 0..8 {
    stayed.release()
    run_for(edit stayed, 3)
    _ = stayed.take_cues()
    if stayed.phase == :served { break }
    var returned = come_back(stayed), same_rng = copy rng
    expect_alike(stayed, returned)
    for _ in 0..40 {
      dabble(edit stayed, edit rng)
      dabble(edit returned, edit same_rng)
      cues = (stayed.take_cues(), returned.take_cues())
      expect cues.0 == cues.1
      expect_alike(stayed, returned)
    }
  }
}

test "there's an attempt from the start of the stirring until the dish is served" {
  var game = Game(0, 7, Frozen.of(Rings()))
  expect game.attempt is none
  game.begin()
  back = come_back(game)
  run_for(edit game, 8)
  expect_alike(game, back)
  expect (back.lid, back.crispness) == (0, 0)
  wind_by_hand(edit game, game.puzzle.hidden[0].reversed())
  expect game.attempt is none
}

test "a dish that's left with a paddle held or moving comes back as it was when last still" {
  var game = sunflower()
  wind(edit game, :yellow, -7, sparkles: [:yellow])
  still = game
  match each("held", "moving", "undoing") {
    "held" => {
      hold_and_wind(edit game, turn_of(game, :yellow, 3))
      run_for(edit game, 2)
    }
    "moving" => game.nudge(5)
    else => game.undo()
  }

  for _ in 0..3 { game.step(0.03) }
  expect game.puzzle.moves != still.puzzle.moves
  expect_alike(come_back(game), still)
}

test "a find is kept even if another paddle is held before it has settled" {
  var game = sunflower()
  game.choose_along(Int(Knob.yellow))
  game.nudge(-7)
  game.press(position(game.controls.cranks[0].paddle.hub))
  expect come_back(game).puzzle.found == 1
}

test "an attempt with a paddle that the pot lacks, or more notches than a crank counts, is refused" {
  var game = sunflower()
  wind(edit game, :pink, 1)
  var changed = game.attempt else panic("there's no attempt")
  match each(0..5) {
    0 => changed.moves[0].paddle_number = 3
    1 => changed.tangle[3].paddle_number = 3
    2 => changed.chosen = 3
    3 => changed.seed = 2
    else => (changed.moves[0].notches, changed.tangle[3].notches) = (2_000_000_000, 2_000_000_000)
  }

  expect Game.resume(2, changed, game.puzzle.stew.rings) is none
}

test "a hidden turn that was paid for before is free to hint, and its star is gone" {
  var game = sunflower()
  game.add_paid([3, 0, 4])
  expect game.puzzle.stars() == 2
  game.take_hint()
  expect game.hint() == turn_of(game, :yellow, -7) and game.puzzle.stars() == 2
}

test "starting over leaves a game as it began, but for its paid stars and its chosen paddle" {
  set_time_limit(2m)
  number = each(0, 2, 7)
  var rng = random.new(number), game = started(number), fresh = copy game
  for _ in 0..60 { fumble(edit game, edit rng) }
  game.take_hint()
  stars = game.puzzle.stars()
  game.choose_along(1)
  game.nudge(1)
  game.start_over()
  if number > 0 { fresh.choose_along(game.controls.chosen) }
  expect_alike(game, fresh)
  expect game.puzzle.stars() == stars and (stars < 3) == (number > 0) and game.latest_find is none
}

test "a find that's come back to sparkles after an Undo, but not for being resumed" {
  var game = sunflower()
  wind(edit game, :yellow, -7, sparkles: [:yellow])
  wind(edit game, :yellow, -2)
  game = come_back(game)
  expect (game.puzzle.found, game.readings.crease, game.controls.chosen)
    == (0, 66, Int(Knob.yellow))
  press_undo(edit game, sparkles: [:yellow])
  expect game.puzzle.found == 1 and game.puzzle.moves == [turn_of(game, :yellow, -7)]

  game = come_back(game)
  sparkled = settle(edit game)
  expect sparkled.is_empty() and game.puzzle.found == 1
  press_undo(edit game)
  expect game.puzzle.found == 0 and game.puzzle.moves.is_empty()
}

fn serve_unasked(edit game: Game) {
  game.release()
  run_for(edit game, 3)
  while game.puzzle.stew.next_turn_home() is some(turn) { wind_by_hand(edit game, turn) }
}

test "the switch changes no speck, move, find, hint or sound, whenever it's flipped" {
  set_time_limit(4m)
  number = each(0, 2, 7, 21)
  var rng = random.new(number), same_rng = copy rng, flips = random.new(number + 1)
  var steady = Game(number, 7, Frozen.of(Rings())), flipped = copy steady
  for _ in 0..400 {
    flipped.show_crease(flips.chance(0.5))
    dabble(edit steady, edit rng)
    dabble(edit flipped, edit same_rng)
    cues = (steady.take_cues(), flipped.take_cues())
    expect cues.0 == cues.1 and steady.latest_find == flipped.latest_find
    expect_alike(steady, flipped)
  }

  expect steady.phase is :playing | :served
}

type Deed = stir | pass_time | wind(Bool) | next_paddle | undo | start_over | hint | switch(Bool)

test "a dish is served by eye just if someone watching never saw Crease or a hint" (
  deeds: List<Deed>,
  is_lesson: Bool,
) {
  set_time_limit(12m)
  var game = Game(if is_lesson { 0 } else { 1 }, 7, Frozen.of(Rings()))
  var is_on = false, has_seen_aid = false
  for deed in deeds + [:stir, :pass_time, :pass_time] {
    match deed {
      :stir => game.begin()
      :pass_time => run_for(edit game, 2)
      :wind(is_clockwise) => game.nudge(if is_clockwise { 1 } else { -1 })
      :next_paddle => game.choose_along(1)
      :undo => game.undo()
      :start_over => game.start_over()
      :hint => game.take_hint()
      :switch(to) => {
        is_on = to
        game.show_crease(to)
      }
    }

    has_crease = is_on and game.phase == :playing
    expect (game.crease_on_show() is not none) == has_crease
    if has_crease or game.hint() is not none { has_seen_aid = true }
    expect not game.is_served_by_eye() or game.phase == :served
  }

  serve_unasked(edit game)
  expect game.phase == :served and game.is_served_by_eye() == not has_seen_aid
}

test "asking for a hint as the winning turn settles gives none, so the dish is served by eye" {
  var game = sunflower()
  wind(edit game, :yellow, -7, sparkles: [:yellow])
  wind(edit game, :blue, 5, sparkles: [:blue])
  game.choose_along(1)
  game.nudge(5)
  game.take_hint()
  expect game.is_served_by_eye() and game.puzzle.stars() == 3
}

test "whatever the browser says, the first dish and one with a hint on aren't resumed unaided" {
  (number, has_hint) = each((0, false), (2, false), (2, true))
  var game = started(number)
  if has_hint { game.take_hint() }
  attempt = game.attempt else panic("there's no attempt")
  back = Game.resume(number, attempt, game.puzzle.stew.rings, is_unaided: true)
  expect back?.is_unaided == (number == 2 and not has_hint)
}
