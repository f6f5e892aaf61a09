test "a dish keeps its best stars, and skipped dishes are still to be served" {
  var progress = Progress {}
  progress.record(0, 1)
  progress.record(0, 2)
  progress.record(2, 3)
  progress.record(2, 1)
  expect List.filled_by(4, number => progress.stars(number)) == [2, 0, 3, 0]
  expect progress.first_unserved() == 1
    and progress.dishes_on_offer([]) == List.filled_by(13, k => Size(k))

  progress.record(12, 3)
  expect progress.dishes_on_offer([]) == List.filled_by(14, k => Size(k))
}

test "a special is on offer if it has an attempt, has stars, or follows one with stars" {
  var progress = Progress {}
  progress.record(14, 1)
  progress.record(9998, 2)
  expect progress.dishes_on_offer([40, 3, 14])[12..] == [12, 14, 15, 40, 9998, 9999]
  expect progress.can_reach(9999) and not progress.can_reach(10_000)
}
