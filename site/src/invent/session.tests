import ../rules/runs { find_runs }

test "an hour has forty cells, which all fire, and never twice at once" {
  cells = invent_session(each(1..=3)).recording.cells
  expect cells.size == 40
  for cell in cells {
    expect 500 < cell.times.size < 10_000
    for i in 1..cell.times.size {
      expect cell.times[i] - cell.times[i - 1] >= firing.recovery_time
    }
  }
}

test "a seed repeats its hour, and another seed doesn't" {
  expect invent_session(1) == invent_session(1)
  expect invent_session(1).recording != invent_session(2).recording
}

test "ripples come only while the rat rests" {
  session = invent_session(each(1..=3))
  runs = find_runs(session.recording.route)
  expect session.ripples.size > 100
  expect session.ripples.all(ripple => not runs.any(run => run.span.overlaps(ripple.span)))
}
