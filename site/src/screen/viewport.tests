test "a viewport is kept inside the hour" {
  expect Viewport(-5.0, 1000.0).span() == Span { from: 0, to: 1000 }
  expect Viewport(9e9, 1000.0).span() == Span { from: hour - 1000, to: hour }
  expect Viewport(500.0, 9e9).span() == span.whole_hour
  expect Viewport.centered(500.0, 1.0).span() == Span { from: 450, to: 550 }
  expect Viewport(F64.nan(), F64.nan()).span() == Span { from: 0, to: 100 }
}

test "firings that share a column make one mark" {
  cell = Train([999, 1000, 1009, 1010, 1500, 1999, 2000])
  expect Viewport(1000.0, 1000.0).marks(cell, 100).map(mark => (mark.column, mark.firings))
    == [(0, 2), (1, 1), (50, 1), (99, 1)]
}

test "a zoom keeps the time under the pointer, even when it reaches its limit" {
  start = Viewport(10_000.0, 4000.0)
  expect start.zoomed(4.0, 0.25).span() == Span { from: 10_750, to: 11_750 }
  expect start.zoomed(1e9, 0.25).span() == Span { from: 10_975, to: 11_075 }
  expect start.zoomed(0.0, 0.25).span() == span.whole_hour
}

test "a glide starts at its start, and keeps its goal in sight" {
  (start, goal) = (Viewport(0.0, longest_view), Viewport(900_000.0, 400.0))
  expect start.toward(goal, 0.0) == start and start.toward(goal, 1.0) == goal
  expect start.toward(goal, F64(each(1..10)) / 10.0).span().holds(goal.span())
}
