// The specks in the pot. Other modules can only move them by turning a paddle, so the rules here
// hold whatever the rest of the game does.
import ./lattice { Point }
import ./paddles { Turn }
import ./rings { Rings }
import ./tangles { stirred, unstirred }

// `homes` has each speck's place in the picture, and `specks` has its place now.
pub type Stew {
  pub readonly homes: List<Point>,
  pub readonly specks: List<Point>,
  pub readonly tangle: List<Turn>,
  pub readonly rings: Frozen<Rings>,
}
  claim @specks.size == @homes.size
  claim every i, home in @homes { @specks[i] == stirred(@tangle, home, @rings.value) }
  claim every turn in @tangle { turn.notches != 0 }

pub fn Stew.new(homes: [Point], rings: Frozen<Rings>) -> Stew {
  claim result.homes == homes and result.specks == homes

  Stew { homes, specks: homes, tangle: [], rings }
}

pub fn Stew.turn(edit self, turn: Turn) {
  claim @homes == old @homes
  claim every i, speck in old @specks { @specks[i] == turn.carry(speck, @rings.value) }

  // Following the way home shortens it, so it comes to an end.
  claim if (old self).leads_home(turn) { @tangle.size == old @tangle.size - 1 }

  // The game follows it a notch at a time, and after part of a turn, the rest of it is in its
  // place.
  claim every place, kept in old @tangle {
    if tangles.is_uncovered(old @tangle, place) and kept.paddle == turn.paddle {
      tangles.has_joined(old @tangle, place, turn, @tangle)
    }
  }

  @specks = @specks.map(speck => turn.carry(speck, @rings.value))
  @tangle = tangles.extended(@tangle, turn)
}

// Lists the same turns in another order, if that's the same stirring, and returns whether it is.
pub fn Stew.reorder(edit self, tangle: [Turn]) -> Bool {
  claim @homes == old @homes and @specks == old @specks
  claim @tangle == (if result { tangle } else { old @tangle })

  if not tangles.is_reordering(tangle, @tangle) { return false }
  @tangle = tangle
  true
}

// This looks only at the specks, so it doesn't matter which turns brought them home.
pub fn Stew.is_restored(self) -> Bool {
  claim result == every i, home in @homes { @specks[i] == home }
  claim if @tangle.is_empty() { result }

  @specks == @homes
}

// Whether this can be the first turn of a way back to the picture.
pub spec fn Stew.leads_home(self, turn: Turn) -> Bool {
  any place, kept in @tangle {
    tangles.is_uncovered(@tangle, place) and kept.reversed() == turn
  }
}

// The first turn of a way back to the picture.
pub fn Stew.next_turn_home(self) -> Turn? {
  claim if result is some(turn) { @leads_home(turn) } else { @is_restored() }

  @tangle.last()?.reversed()
}

// No stirring can ruin a dish: reversing the tangle always brings every speck home.
pub proof fn can_always_be_restored(stew: Stew, i: Int) {
  require 0 <= i < stew.specks.size
  claim unstirred(stew.tangle, stew.specks[i], stew.rings.value) == stew.homes[i]

  tangles.unstirring_undoes(stew.tangle, stew.homes[i], stew.rings.value)
}

pub proof fn specks_never_merge(stew: Stew, i: Int, j: Int) {
  require 0 <= i < stew.specks.size and 0 <= j < stew.specks.size
  claim if stew.homes[i] != stew.homes[j] { stew.specks[i] != stew.specks[j] }

  // If they shared a place, the way back would take both to the same home.
  can_always_be_restored(stew, i)
  can_always_be_restored(stew, j)
}

pub proof fn specks_never_spill(stew: Stew, i: Int) {
  require 0 <= i < stew.specks.size
  claim if stew.homes[i].is_in_pot() { stew.specks[i].is_in_pot() }
}
