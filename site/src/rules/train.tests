test "a span counts a firing at its start, and not one at its end" {
  train = Train([30, 10, 20, 20])
  expect train.during(Span { from: 10, to: 30 }) == [10, 20, 20]
  expect train.count(Span { from: 11, to: 31 }) == 3
  expect train.count(Span { from: 20, to: 20 }) == 0
  expect Train([]).count(Span { from: 0, to: 99 }) == 0
}

test "the count is what looking at every firing gives" (cells: List<List<u8>>, a: u8, b: u8) {
  trains = cells.map(times => Train(times.map(time => Time(time))))
  span = Span { from: min(a, b), to: max(a, b) }
  expect count_firings(trains, span) == cells.flatten().count(time => min(a, b) <= time < max(a, b))
}
