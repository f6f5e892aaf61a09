// A tangle is the list of turns that stand between a picture and the stew as it is now, oldest
// first. Turns that cancel are taken out, so its last turn is always one that's worth undoing.
import ./lattice { Point }
import ./paddles { Paddle, Turn }
import ./rings { Rings }

// Where the turns take a speck, one after another.
pub spec fn stirred(turns: [Turn], speck: Point, rings: Rings) -> Point {
  claim result.is_in_pot() == speck.is_in_pot()

  last = turns.last() else return speck
  last.carry(stirred(turns[..turns.size - 1], speck, rings), rings)
}

// Where a speck goes when each turn is reversed, starting with the last.
pub spec fn unstirred(turns: [Turn], speck: Point, rings: Rings) -> Point {
  last = turns.last() else return speck
  unstirred(turns[..turns.size - 1], last.reversed().carry(speck, rings), rings)
}

pub proof fn unstirring_undoes(turns: [Turn], speck: Point, rings: Rings) {
  claim unstirred(turns, stirred(turns, speck, rings), rings) == speck

  if turns.last() is some(last) {
    earlier = turns[..turns.size - 1]
    paddles.turning_back_undoes(last, stirred(earlier, speck, rings), rings)
    unstirring_undoes(earlier, speck, rings)
  }
}

pub fn turn_count(turns: [Turn], paddle: Paddle) -> Size {
  turns.count(turn => turn.paddle == paddle)
}

// Whether no later turn overlaps this one, so that it can be reversed now.
pub spec fn is_uncovered(tangle: [Turn], place: Int) -> Bool {
  0 <= place < tangle.size and every later in place + 1..tangle.size {
    not tangle[later].paddle.overlaps(tangle[place].paddle)
  }
}

// Whether a turn has cancelled the one at this place, or else changed nothing but its notches.
pub spec fn has_joined(before: [Turn], place: Int, turn: Turn, after: [Turn]) -> Bool {
  if before.get(place) == turn.reversed() { return after.size == before.size - 1 }
  after.size == before.size and every k, kept in before {
    after[k].paddle == kept.paddle
      and after[k].notches == kept.notches + (if k == place { turn.notches } else { 0 })
  }
}

// Climbs from a turn through those that lie on it, to one that can be reversed now. It's given only
// the tangle's paddles, so the answer can't change as a turn is wound.
pub fn top_of(paddles: [Paddle], place: Size) -> Size {
  require place < paddles.size
  claim place <= result < paddles.size
  claim every later in result + 1..paddles.size { not paddles[later].overlaps(paddles[result]) }
  claim if every later in place + 1..paddles.size { not paddles[later].overlaps(paddles[place]) } {
    result == place
  }

  var top = place
  for later in place + 1..paddles.size {
    if paddles[later].overlaps(paddles[top]) { top = later }
  }

  top
}

// Adds a turn. It sinks past the turns that it doesn't overlap, since their order doesn't matter,
// and if it comes to a turn of its own paddle, the two are joined.
pub fn extended(tangle: [Turn], turn: Turn) -> List<Turn> {
  claim every rings: Rings {
    every speck: Point {
      stirred(result, speck, rings) == turn.carry(stirred(tangle, speck, rings), rings)
    }
  }

  claim every kept in result {
    kept.paddle == turn.paddle or any earlier in tangle { earlier.paddle == kept.paddle }
  }

  claim if every earlier in tangle { earlier.notches != 0 } {
    every kept in result { kept.notches != 0 }
  }

  claim every place in 0..tangle.size {
    if turn.notches != 0 and is_uncovered(tangle, place) and tangle[place].paddle == turn.paddle {
      has_joined(tangle, place, turn, result)
    }
  }

  claim every other: Paddle {
    other == turn.paddle or turn_count(result, other) == turn_count(tangle, other)
  }

  if turn.notches == 0 { return tangle }
  last = tangle.last() else return [turn]
  earlier = tangle[..tangle.size - 1]
  if last.paddle == turn.paddle {
    both = Turn { ..turn, notches: last.notches + turn.notches }
    prove every rings: Rings {
      every speck: Point {
        turn.carry(last.carry(speck, rings), rings) == both.carry(speck, rings)
      }
    } by {
      paddles.turns_add_up(last, turn, both, speck, rings)
    }

    return if both.notches == 0 { earlier } else { earlier + [both] }
  }

  if last.paddle.overlaps(turn.paddle) { return tangle + [turn] }
  prove every rings: Rings {
    every speck: Point {
      turn.carry(last.carry(speck, rings), rings) == last.carry(turn.carry(speck, rings), rings)
    }
  } by {
    paddles.apart_turns_commute(last, turn, speck, rings)
  }

  extended(earlier, turn) + [last]
}

// Whether these are the tangle's turns, with only those that are apart in another order. If so,
// reversing them takes a turn off it each time, until none is left.
pub fn is_reordering(turns: [Turn], tangle: [Turn]) -> Bool {
  claim if result {
    every rings: Rings {
      every speck: Point {
        stirred(turns, speck, rings) == stirred(tangle, speck, rings)
      }
    }
  }

  claim if result {
    every turn in turns { turn.notches != 0 }
  }

  var rest: List<Turn> = tangle
  for k, turn in reverse turns {
    // If what's left of the two is the same stirring, so were they.
    invariant every rings: Rings {
      every speck: Point {
        if stirred(turns[..k], speck, rings) == stirred(rest, speck, rings) {
          stirred(turns, speck, rings) == stirred(tangle, speck, rings)
        }
      }
    }

    prove every rings: Rings {
      every speck: Point {
        turn.carry(turn.reversed().carry(speck, rings), rings) == speck
      }
    } by {
      paddles.turning_back_undoes(turn.reversed(), speck, rings)
    }

    size = rest.size
    rest = extended(rest, turn.reversed())
    if rest.size >= size { return false }
  }

  rest.is_empty()
}
