import shading { direction, vec2 }
import ../rules/stirrers { Stirrer }

const pair = Stirrer.two.paddles()

// The notches that are passed in two seconds, each with its paddle's number.
fn settle(edit controls: Controls) -> List<(Int, Int)> {
  var passed = List<(Int, Int)>()
  for _ in 0..120 {
    for turn in controls.step(1.0 / 60.0, 30) {
      passed.push((controls.number_of(turn.paddle), turn.notches))
    }
  }

  passed
}

test "dragging around a hub winds that crank, which settles at the nearest notch" {
  var controls = Controls(pair)
  hub = vec2(338, 0)
  controls.grab(hub + vec2(250, 0))
  path = List.filled_by(42, tens => hub + direction(F32(tens * 10).to_radians()) * 250)
  for k in 1..path.size { controls.drag(path[k - 1], path[k]) }

  controls.release()
  passed = settle(edit controls)
  expect passed == List.filled(14, (1, 1))
  expect controls.is_at_rest() and controls.crank().slack() == 0
}

test "dragging straight across a hub doesn't spin it" {
  var controls = Controls(pair)
  controls.grab(vec2(335, 1))
  controls.drag(vec2(335, 1), vec2(341, 1))
  passed = settle(edit controls)
  expect passed.is_empty()
}

test "a place belongs to the nearest hub whose paddle reaches it" {
  controls = Controls(pair)
  expect controls.number_at(vec2(-10, 0)) == 0 and controls.number_at(vec2(10, 0)) == 1
  expect controls.number_at(vec2(0, 900)) is none
}

test "a crank that's still moving finishes before the next one starts" {
  var controls = Controls(pair)
  controls.wind(Turn { paddle: pair[0], notches: -2 })
  controls.wind(Turn { paddle: pair[1], notches: 1 })
  passed = settle(edit controls)
  expect passed == [(0, -1), (0, -1), (1, 1)]
}
