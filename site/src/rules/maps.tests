import ./samples { small_recording, small_runs }

fn first_rates(maps: Maps, cell: Size, heading: Heading) -> List<F64?> {
  maps.rates(cell, heading)[..6]
}

test "a steady cell has the same rate where the rat lingers as where it hurries" {
  maps = Maps(small_recording(), small_runs())
  expect maps.time[..6] == [0, 400, 1000, 400, 200, 0]
  expect maps.firings[0][..6] == [0, 4, 10, 4, 2, 0]
  expect first_rates(maps, 0, :east) == [none, 10.0, 10.0, 10.0, 10.0, none]
}

test "directions are mapped apart, rests are left out, and silence isn't a blank" {
  maps = Maps(small_recording(), small_runs())
  expect first_rates(maps, 2, :east) == [none, 0.0, 0.0, 20.0, 0.0, none]
  expect first_rates(maps, 2, :west) == [none, 0.0, 0.0, 0.0, none, none]
  expect maps.top_rate(2) == 20.0
  expect first_rates(maps, 1, :west) == [none, 10.0, 0.0, 0.0, none, none]
}

test "taking a run out gives the maps of the other runs" {
  (recording, runs) = (small_recording(), small_runs())
  left_out = runs[each(0..3)]
  maps = Maps(recording, runs).without(recording, left_out.span)
  expect maps == Maps(recording, runs.filter(run => run != left_out))
}

test "with no runs, everything is blank" {
  expect Maps(small_recording(), []).rate(0, each(0..spot_count)) is none
}
