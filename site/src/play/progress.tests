test "a dish keeps its best stars, and skipped dishes are still to be served" {
  var progress = Progress {}
  progress.record(0, 1)
  progress.record(0, 2)
  progress.record(2, 3)
  progress.record(2, 1)
  expect List.filled_by(4, number => progress.stars(number)) == [2, 0, 3, 0]
  expect progress.first_unserved() == 1 and progress.dishes_on_offer() == 13

  progress.record(12, 3)
  expect progress.dishes_on_offer() == 14
}
