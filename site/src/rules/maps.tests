import ./samples { route_through, run_of, small_recording, small_runs }
import ./train { Train }

fn first_rates(maps: Maps, cell: Size, heading: Heading) -> List<F64?> {
  maps.rates(cell, heading)[..6]
}

test "a steady cell has the same rate where the rat lingers as where it hurries" {
  maps = Maps(small_recording(), small_runs())
  expect maps.time[..6] == [0, 400, 1000, 400, 200, 0]
  expect maps.firings[0][..6] == [0, 4, 10, 4, 2, 0]
  expect first_rates(maps, 0, :east) == [none, 10.0, 10.0, 10.0, 10.0, none]
}

test "directions are mapped apart, rests are left out, and silence isn't a blank" {
  maps = Maps(small_recording(), small_runs())
  expect first_rates(maps, 2, :east) == [none, 0.0, 0.0, 20.0, 0.0, none]
  expect first_rates(maps, 2, :west) == [none, 0.0, 0.0, 0.0, none, none]
  expect maps.top_rate(2) == 20.0
  expect first_rates(maps, 1, :west) == [none, 10.0, 0.0, 0.0, none, none]
}

test "taking a run out gives the maps of the other runs" {
  (recording, runs) = (small_recording(), small_runs())
  left_out = runs[each(0..3)]
  is_smoothed = each(false, true)
  maps = Maps(recording, runs, is_smoothed).without(recording, left_out.span)
  expect maps == Maps(recording, runs.filter(run => run != left_out), is_smoothed)
}

test "with no runs, everything is blank" {
  expect Maps(small_recording(), [], each(false, true)).rate(0, each(0..spot_count)) is none
}

test "smoothing adds up firings and time, and doesn't average rates" {
  maps = Maps(small_recording(), small_runs(), is_smoothed: true)
  expect first_rates(maps, 0, :east) == [none, 10.0, 10.0, 10.0, 10.0, none]

  // The third cell's eight firings are all in bin 3, and the rat lingers in bin 2.
  expect maps.counts(2, 3) == Pool { firings: 8, time: 1000 + 400 + 200 }
  expect first_rates(maps, 2, :east) == [none, 0.0, 8000.0 / 1800.0, 5.0, 8000.0 / 600.0, none]
  expect first_rates(maps, 2, :west) == [none, 0.0, 0.0, 0.0, none, none]
  expect maps.top_rate(2) == 8000.0 / 600.0
}

test "smoothing doesn't fill in a bin that was skipped, or reach across it" {
  recording = Recording { route: route_through([(1, 200), (3, 200)]), cells: [Train([0, 1])] }
  maps = Maps(recording, [run_of(0, 400, :east)], is_smoothed: true)
  expect first_rates(maps, 0, :east) == [none, 10.0, none, 0.0, none, none]
}

test "smoothing stops at the track's ends, where the other direction's spots begin" {
  route = route_through([
    (0, 100), (1, 100), (58, 100), (59, 100),
    (59, 200), (58, 200), (1, 200), (0, 200),
  ])

  cell = Train([0, 300, 301, 400, 401, 402, 1000, 1001, 1002, 1003])
  runs = [run_of(0, 400, :east), run_of(400, 1200, :west)]
  maps = Maps(Recording { route, cells: [cell] }, runs, is_smoothed: true)
  expect [0, 59, 60, 119].map(spot => maps.rate(0, spot)) == [5.0, 10.0, 10.0, 7.5]
}
