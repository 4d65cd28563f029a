import ./bayes { bin_by_hand }
import ./hearing { all_cells }
import ./runs { Run }
import ./samples { only, route_through, run_of, small_recording, small_runs }
import ./track { Heading }

// Only this module can make a Reading, so other tests get theirs here.
pub fn sure_reading(span: Span, firings: Int, best: Spot) -> Reading {
  chances = List.filled_by(bin_count, bin => if bin == bin_of(best) { 1.0 } else { 0.0 })
  Reading { span, firings, best, chances }
}

fn Decoder.read_from(self, recording: Recording, span: Span, step: Time) -> List<Reading> {
  @read(recording.cells, span, step, proof_only(recording.route))
}

fn read_run(recording: Recording, number: Size) -> List<Reading> {
  runs = small_runs()
  read_left_out(recording, Maps(recording, runs), all_cells, runs[number].span, 200)
}

test "the chances are those that Bayes' rule gives by hand" {
  // Without the last run, the three cells' rates going east through bins 1 to 3 are (10, 20, 0),
  // (10, 0, 0) and (10, 0, 15). Coming back they're (10, 10, 0), (10, 0, 0) and (10, 0, 0).
  // From 3.4 s to 3.6 s, the first cell fires twice and the third five times.
  likelihood = [(10.0, 20.0, 0.0), (10.0, 0.0, 0.0), (10.0, 0.0, 15.0), (10.0, 10.0, 0.0)].map(
    ((a, b, c)) => (a + 0.2).powi(2) * (c + 0.2).powi(5) / (a + b + c + 0.6).powi(7)
  )
  bins = [likelihood[0] + likelihood[3], 2.0 * likelihood[1], likelihood[2] + likelihood[1]]

  reading = read_run(small_recording(), 2)[2]
  expect reading.span == Span { from: 3400, to: 3600 }
  expect reading.firings == 7 and reading.best == Heading.east.spot(3)
  for i, expected in bins {
    expect (reading.chances[i + 1] * bins.sum() / expected).is_near(1.0, 1e-9)
  }
}

test "a place that only this run visited can't be read" {
  readings = read_run(small_recording(), 2)
  expect readings.size == 4
  expect readings.all(reading => reading.chances[4] == 0.0 and bin_of(reading.best) != 4)
}

test "a run's readings are the same wherever the rat really was in it" (bin: track.Bin) {
  recording = small_recording()
  run = each(0..3)
  span = small_runs()[run].span
  var places = recording.route.places
  places[span.from / 20..span.to / 20].fill(middle_of(bin))
  moved = Recording { ..recording, route: track.Route { places } }
  expect not read_run(recording, run).is_empty()
  expect read_run(moved, run) == read_run(recording, run)
}

test "a run can't be read if there's no other" {
  (recording, run) = (small_recording(), small_runs()[0])
  maps = Maps(recording, [run])
  expect read_left_out(recording, maps, all_cells, run.span, 200).is_empty()

  // If the run's time stayed in without its firings, every spot would tie, and hide the leak.
  expect maps.without(recording, run.span).visited_spots().is_empty()
}

test "a step with no firings has no reading, and a cell that isn't listened to adds none" {
  var recording = small_recording()
  maps = Maps(recording, small_runs())
  rest = Span { from: 1410, to: 1630 }
  expect Decoder(maps, all_cells)
      .read_from(recording, rest, 50)
      .map(reading => (reading.span.from, reading.firings))
    == [(1460, 2), (1560, 1)]

  // Without the third cell, bins 2 and 3 tie, unless the second cell fires too.
  expect Decoder(maps, only([0, 1])).read_from(recording, rest, 50).is_empty()
  recording.cells[1] = Train(recording.cells[1].times + [1500, 1600])
  expect Decoder(maps, only([0, 1])).read_from(recording, rest, 50).map(reading => reading.firings)
    == [2, 2]
}

test "a flood of firings still gives chances that add up to 1" {
  var recording = small_recording()
  recording.cells[1] = Train(recording.cells[1].times + List.filled(5000, 1300))
  rest = Span { from: 1200, to: 1400 }
  [reading] = Decoder(Maps(recording, small_runs()), all_cells).read_from(recording, rest, 200)
    else panic("one step")
  expect reading.chances.sum().is_near(1.0, 1e-9)
}

// A tie is one part in a billion of the chances themselves, however small they are.
test is_likelier {
  0.5, 0.5                => false
  0.4, 0.5                => false
  0.5, 0.499_999_999_55   => false
  0.5, 0.499_999_999_45   => true
  0.01, 0.009_999_999_991 => false
  0.01, 0.009_999_999_989 => true
}

// There are so few bins and firings that ties are common.
type Few = Int where 0 <= it <= 2
data Firings { first: Few, second: Few, third: Few }
data Visit { bin: Few, heading: Heading, firings: Firings }
type Visits = List<Visit> where it.size <= 6

test "a step is read just when the cells favor one bin, and that's the bin that's named" (
  visits: Visits,
  in_step: Firings,
) {
  // Each visit is a run of 100 ms, and the step comes after them all.
  route = route_through(visits.map(visit => (Int(visit.bin), 100)) + [(0, 100)])
  runs = List.filled_by(visits.size, i => run_of(100 * i, 100 * i + 100, visits[i].heading))
  step = Span { from: 100 * visits.size, to: 100 * visits.size + 100 }

  var times = List.filled(3, List<Time>())
  for i, firings in visits.map(visit => visit.firings) + [in_step] {
    for cell, count in [firings.first, firings.second, firings.third] {
      times[cell].grow_by(count, 100 * i)
    }
  }

  recording = Recording { route, cells: times.map(cell => Train(cell)) }
  maps = Maps(recording, runs, is_smoothed: each(false, true))
  every_choice: List<List<Int>> = [[], [0], [1], [2], [0, 1], [0, 2], [1, 2], [0, 1, 2]]
  for heard in every_choice {
    reading = Decoder(maps, only(heard)).read_from(recording, step, 100).first()
    expect reading.map(found => Int(bin_of(found.best)))
      == bin_by_hand(maps, recording.cells, heard, step)
  }
}

test "one cell doesn't name the only bin that was visited both ways, or the only one at all" {
  recording = small_recording()
  runs =
    each<List<Run>>([run_of(0, 1200, :east), run_of(2000, 2200, :west)], [run_of(0, 200, :east)])
  rest = Span { from: 1400, to: 1600 }
  expect Decoder(Maps(recording, runs), only([0])).read_from(recording, rest, 200).is_empty()
}

test "smoothing spreads neither a run's own firings nor its own places into its reading" {
  (recording, runs) = (small_recording(), small_runs())
  maps = Maps(recording, runs, is_smoothed: true)
  readings = read_left_out(recording, maps, all_cells, runs[2].span, 200)
  others = Decoder(Maps(recording, runs[..2], is_smoothed: true), all_cells)
  expect readings == others.read_from(recording, runs[2].span, 200)
  expect readings != read_run(recording, 2) and not readings.is_empty()
  expect readings.all(reading => reading.chances[4] == 0.0)
}
