// What a player has achieved, which the browser keeps between visits.
import json { Json }
import ../rules/puzzle { Stars }
import ./link { linked_dishes }
import ./menu { course_count }

// `best` has the most stars won for each dish, by its number, or none if it has never been served.
pub data Progress { best: List<Stars?> = [] }
pub Progress is Json

pub fn Progress.stars(self, number: Size) -> Int {
  claim if @best.get(number) is some(some(won)) { result == won } else { result == 0 }

  if number < @best.size { @best[number] else 0 } else { 0 }
}

pub fn Progress.record(edit self, number: Size, stars: Stars) {
  claim @stars(number) == max(old @stars(number), stars)
  claim every other: Size { other == number or @stars(other) == (old self).stars(other) }

  if number >= @best.size { @best.grow_by(number + 1 - @best.size, none) }
  if stars > @stars(number) { @best[number] = stars }
}

pub fn Progress.first_unserved(self) -> Size {
  var number: Size = 0
  while @stars(number) > 0 { number += 1 }
  number
}

// Every course is on offer from the start, and so is the first special. Serving one adds the next,
// and a link can add any.
pub fn Progress.dishes_on_offer(self, attempted: [Size]) -> List<Size> {
  claim every number: Size {
    result.has(number)
      == (number <= course_count
        or attempted.has(number)
        or @stars(number) > 0
        or @stars(number - 1) > 0)
  }

  last = max(max(@best.size, course_count), attempted.max() else 0)
  var offered = List<Size>()
  for number in 0..=last {
    if @is_on_offer(number, attempted) { offered.push(number) }
  }

  offered
}

fn Progress.is_on_offer(self, number: Size, attempted: [Size]) -> Bool {
  number <= course_count or attempted.has(number) or max(@stars(number), @stars(number - 1)) > 0
}

// Past the dishes that have links, the only way to one is to serve the one before.
pub fn Progress.can_reach(self, number: Size) -> Bool {
  number < linked_dishes or number <= @best.size
}
