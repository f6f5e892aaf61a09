// Measures how smeared a stew is, from its specks alone.
import ../food/picture { speck_spacing }
import ../rules/lattice { Point }
import ../rules/stew { Stew }

// How many times farther apart neighboring specks typically are than they were in the picture. It's
// a geometric mean, so that a few very long streaks don't drown out the rest.
pub fn length(stew: Stew) -> F64 {
  var sum = 0.0, pairs = 0
  for k in 1..stew.homes.size by 7 {
    if stew.homes[k].offset_from(stew.homes[k - 1]) != (Point { x: speck_spacing, y: 0 }) {
      continue
    }

    gap = F64(stew.specks[k].offset_from(stew.specks[k - 1]).length_squared()).sqrt()

    // Stirring keeps areas, so a pair that's squeezed together lies across a streak.
    sum += (gap / F64(speck_spacing)).ln().abs()
    pairs += 1
  }

  (sum / F64(max(pairs, 1))).exp()
}
