// The handle of a paddle. It turns smoothly, while the stew itself only ever moves by whole
// notches.
import math { tau }
import shading { Vec2, clamp, exp }
import ../food/picture { position }
import ../rules/paddles { Paddle, Turn, notches_per_circle }

pub const notch_angle: F32 = tau / F32(notches_per_circle)

// These are in notches, clockwise. The stew is thick, so `angle` lags behind `goal`, which is where
// the crank is being pulled to. `notch` is the whole number nearest to `angle`.
pub type Crank {
  pub readonly paddle: Paddle,
  pub readonly angle: F32 = 0,
  pub readonly notch: Int = 0,
  goal: F32 = 0,
}

pub fn Crank.new(paddle: Paddle, notch: Int = 0) -> Crank {
  Crank { paddle, angle: F32(notch), notch, goal: F32(notch) }
}

pub fn Crank.hub(self) -> Vec2 { position(@paddle.hub) }

// How far it's past its notch, in radians.
pub fn Crank.slack(self) -> F32 { (@angle - F32(@notch)) * notch_angle }

pub fn Crank.is_at_rest(self) -> Bool { @angle == @goal and @angle == F32(@notch) }

pub fn Crank.wind(edit self, notches: Int) { @goal += F32(notches) }

// Follows a hand that moves around the hub. Close to the hub a tiny movement would be a huge angle,
// so the hand has less leverage there.
pub fn Crank.drag(edit self, from: Vec2, to: Vec2) {
  (before, after) = (from - @hub(), to - @hub())
  leverage = min(min(before.length(), after.length()) / 90, 1)
  @goal += before.cross(after).atan2(before.dot(after)) * leverage / notch_angle
}

pub fn Crank.release(edit self) { @goal = @goal.round() }

// Makes it settle into the notch that it's at, wherever it was heading.
pub fn Crank.halt(edit self) { @goal = F32(@notch) }

// Jumps to where it would have settled, and returns the turn that this makes.
pub fn Crank.finish(edit self) -> Turn {
  @release()
  @move_to(@goal)
}

// Moves toward the goal, at up to `top_speed` notches a second, and returns the turn that this
// makes. That's one notch at most, so that it can't skip over the one that solves a dish.
pub fn Crank.step(edit self, seconds: F32, top_speed: F32) -> Turn {
  gap = @goal - @angle
  if gap.abs() < 0.004 { return @move_to(@goal) }
  limit = min(top_speed * seconds, 0.9)
  @move_to(@angle + clamp(gap * (1 - exp(-14 * seconds)), -limit, limit))
}

fn Crank.move_to(edit self, angle: F32) -> Turn {
  @angle = angle
  previous = replace(edit @notch, angle.round().to_int_clamped())
  Turn { paddle: @paddle, notches: @notch - previous }
}
