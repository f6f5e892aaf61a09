// What the Streaks and Crease gauges read. Both go by the specks, so they're measured together.
import ../rules/paddles { Paddle }
import ../rules/stew { Stew }
import ./creases
import ./streaks

pub type Readings { pub readonly streak_length: F64, pub readonly crease: Int }

// Crease is measured at this paddle's rim.
pub fn Readings.new(stew: Stew, paddle: Paddle) -> Readings {
  Readings { streak_length: streaks.length(stew), crease: crease_at(stew, paddle) }
}

// Choosing another paddle moves no speck, so Streaks stays as it is.
pub fn Readings.move_to(edit self, stew: Stew, paddle: Paddle) { @crease = crease_at(stew, paddle) }

fn crease_at(stew: Stew, paddle: Paddle) -> Int {
  creases.sharpness(stew.homes, stew.specks, paddle)
}
