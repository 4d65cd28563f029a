// Counts things by the spot where the rat was when they happened.
import ./runs { Run }
import ./span { Time, hour }
import ./track { Route, Spot, bin_at, spot_count }
import ./train { Train }

pub type Tally = List<Int> where it.size == spot_count

// An hour has no more runs than milliseconds, and no run adds more than an hour's worth.
pub const most_runs = hour
const largest_count = most_runs * hour

pub spec fn is_in_range(count: Int) -> Bool { 0 <= count <= largest_count }

pub fn empty_tally() -> Tally { List.filled(spot_count, 0) }

// Where the rat was, at a moment of a run.
fn spot_at(route: Route, run: Run, time: Time) -> Spot {
  claim if run.span.has(time) {
    every spot in 0..spot_count { is_at(route, run, time, spot) == (spot == result) }
  }

  run.heading.spot(bin_at(route.at(time)))
}

// How many of a run's milliseconds the rat spent at the spot.
pub spec fn time_at(route: Route, run: Run, spot: Int) -> Int {
  range_list(run.span.from, run.span.to).count(time => is_at(route, run, time, spot))
}

// How many times a cell fired in a run while the rat was at the spot.
pub spec fn firings_at(route: Route, cell: Train, run: Run, spot: Int) -> Int {
  cell.times.count(time => is_at(route, run, time, spot))
}

// The camera's latest frame has the rat in the spot's 5 cm, and the run goes the spot's way. This
// calls none of the code that it judges, so that one slip can't change both.
pub spec fn is_at(route: Route, run: Run, time: Int, spot: Int) -> Bool {
  if not (run.span.from <= time < run.span.to) { return false }
  place = route.places[min(time / 20, route.places.size - 1)]
  bin = if run.heading == :east { spot } else { spot - 60 }
  50 * bin <= place < 50 * (bin + 1)
}

// A weight of 1 adds the run to the tally, and -1 takes it out again.
pub type Weight = Int where it == 1 or it == -1

pub fn add_time(edit tally: Tally, route: Route, run: Run, weight: Weight) {
  proved require every count in tally { is_in_range(count) }
  claim every spot in 0..spot_count {
    tally[spot] == (old tally)[spot] + weight * time_at(route, run, spot)
  }

  for time in run.span.from..run.span.to { tally[spot_at(route, run, time)] += weight }
}

pub fn add_firings(edit tally: Tally, route: Route, cell: Train, run: Run, weight: Weight) {
  proved require every count in tally { is_in_range(count) }
  claim every spot in 0..spot_count {
    tally[spot] == (old tally)[spot] + weight * firings_at(route, cell, run, spot)
  }

  for time in cell.during(run.span) { tally[spot_at(route, run, time)] += weight }
}

// The rat wasn't at the spot at any moment of the run.
pub spec fn is_absent(route: Route, run: Run, spot: Int) -> Bool {
  every time in run.span.from..run.span.to { not is_at(route, run, time, spot) }
}

pub proof fn no_time_means_absent(route: Route, runs: [Run], spot: Int) {
  spec total = runs.sum(run => time_at(route, run, spot))
  claim total >= 0
  claim (total == 0) == every run in runs { is_absent(route, run, spot) }

  if runs.size > 0 {
    no_time_in_one_run(route, runs[runs.size - 1], spot)
    no_time_means_absent(route, runs[..runs.size - 1], spot)
  }
}

proof fn no_time_in_one_run(route: Route, run: Run, spot: Int) {
  claim time_at(route, run, spot) >= 0
  claim (time_at(route, run, spot) == 0) == is_absent(route, run, spot)

  times = range_list(run.span.from, run.span.to)
  prove every time in run.span.from..run.span.to { times[time - run.span.from] == time }
}
