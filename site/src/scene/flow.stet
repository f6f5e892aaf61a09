// A smooth copy of the stirring, for drawing only. It moves specks between notches, says which way
// each is stretched, and marbles the gravy. Nothing that it works out goes back into the rules.
import gpu
import shading { Vec2, direction, sqrt, vec2 }
import ../food/picture { position }
import ../play/crank { Crank, notch_angle }
import ../rules/paddles { Paddle, Turn }

// Shaders follow only this many of the latest turns, so that a long stir can't slow them down.
const most_swirls = 16

pub data Swirl { hub: Vec2, radius: F32, angle: F32 }

pub fn Swirl.new(paddle: Paddle, angle: F32) -> Swirl {
  Swirl { hub: position(paddle.hub), radius: F32(paddle.radius), angle }
}

pub fn Swirl.carry(self, at: Vec2) -> Vec2 {
  grip = max(1 - (at - @hub).length_squared() / (@radius * @radius), 0)
  @hub + (at - @hub).rotate(direction(@angle * grip))
}

// Takes a speck from its exact place to where it's seen, while a crank is between notches.
pub fn slack_of(moving: Crank) -> Swirl { Swirl(moving.paddle, moving.slack()) }

// The swirls that lead from the stew as it's seen back to the picture.
pub fn way_back(tangle: [Turn], moving: Crank) -> List<Swirl> {
  var swirls: List<Swirl> = [Swirl(moving.paddle, -moving.slack())]
  for turn in reverse tangle[max(tangle.size - most_swirls, 0)..] {
    swirls.push(Swirl(turn.paddle, F32(-turn.notches) * notch_angle))
  }

  swirls
}

// Where the stew that's now at this place started.
pub fn origin(way_back: gpu.Buffer<Swirl>, at: Vec2) -> Vec2 {
  var place = at
  for swirl in way_back.items() { place = swirl.carry(place) }
  place
}

// The direction in which the stew at this place has been drawn out, and by how many times.
pub fn stretch(way_back: gpu.Buffer<Swirl>, at: Vec2) -> (Vec2, F32) {
  start = origin(way_back, at)
  across = (origin(way_back, at + vec2(0.25, 0)) - start) * 4
  down = (origin(way_back, at + vec2(0, 0.25)) - start) * 4

  // A small circle here came from an ellipse. Stirring keeps areas, so the stew has been drawn out
  // at right angles to the direction that was squeezed most, and by the same factor.
  skew = vec2(across.length_squared() - down.length_squared(), 2 * across.dot(down))
  squeezed = direction(skew.y.atan2(skew.x + 0.000001) / 2)
  factor = sqrt((across.length_squared() + down.length_squared() + skew.length()) / 2)
  (squeezed.perpendicular(), max(factor, 1))
}
