// Aid, and the chance of an eye that it costs. A game begins with that chance, `is_unaided`, and
// loses it to a glance at Crease, a hint or a paid star, or on hearing that its scramble has had
// one. No method outside this file writes it.
part of game

pub fn Game.is_served_by_eye(self) -> Bool {
  claim result == (@is_unaided and @puzzle.stew.specks == @picture.homes)
  claim if result { @puzzle.stars() == 3 and @number > 0 }

  @is_unaided and @phase is :served | :replaying
}

// Nobody is shown Crease or a hint, and is then still in line for an eye.
pub proof fn help_on_show_costs_the_eye(game: Game) {
  claim if game.crease_on_show() is not none or game.hint() is not none { not game.is_unaided }
}

// ## A glance

pub fn Game.crease_on_show(self) -> Int? {
  if @shows_crease and @phase == :playing { @readings.crease } else { none }
}

// Crease comes on show if it's switched on in play, or if play begins while it's on.
pub fn Game.show_crease(edit self, is_on: Bool) {
  // The switch changes no speck, move, find or hint.
  claim identical(self, Game { ..old self, shows_crease: is_on, is_unaided: @is_unaided })
  claim @is_unaided == (old @is_unaided and @crease_on_show() is none)

  @shows_crease = is_on
  if is_on and @phase == :playing { @is_unaided = false }
}

fn Game.lift_lid(edit self) {
  proved require @phase == :stirring

  (@phase, @phase_seconds) = (:playing, 0)
  if @shows_crease { @is_unaided = false }
}

// ## A hint

pub fn Game.take_hint(edit self) {
  claim if @phase == :playing { @hint() is not none }
  claim @is_unaided == (old @is_unaided and @phase != :playing)

  @finish_turning()
  if @phase != :playing { return }
  @is_unaided = false
  if @hint() is none { @puzzle.take_hint() }
  turn = @hint() else return
  @take_crank(@controls.number_of(turn.paddle))
  @note_attempt()
}

// ## What the browser remembers of the scramble, from another tab or an earlier visit in this one

// Takes in the hidden turns that have been paid for.
pub fn Game.add_paid(edit self, paid: [Size]) {
  claim @puzzle.stars() <= old @puzzle.stars()
  claim @is_unaided == (old @is_unaided and @puzzle.stars() == 3)

  if @number > 0 { @puzzle.add_paid(paid) }

  // Serving by eye earns three stars, and nothing may give back one that's been paid.
  if not @puzzle.bought.is_empty() { @is_unaided = false }
}

// Takes in a glance or a hint.
pub fn Game.note_aid(edit self) { @is_unaided = false }
