// Each cell's rate of firing, by place and direction.
import ./recording { Recording }
import ./runs { Run }
import ./span { Span, Time, second }
import ./tally {
  Tally, Weight, is_in_range, most_runs, add_firings, add_time, empty_tally, firings_at, is_at,
  is_absent, no_time_means_absent, time_at,
}
import ./track { Bin, Heading, Route, Spot, bin_count, bin_of, bins_around, heading_of, spot_count }
import ./train { Train, most_cells }

part proofs/maps

// `runs` are the runs that the maps were built from. `time` is how many milliseconds the rat spent
// at each spot in those, and `firings` has a tally for each cell. Smoothing changes only the rates
// that are worked out from them.
pub type Maps {
  pub readonly runs: List<Run>,
  pub readonly time: Tally,
  pub readonly firings: List<Tally>,
  pub readonly is_smoothed: Bool,
}
  claim @runs.size <= most_runs and @firings.size <= most_cells
  claim every count in @time { is_in_range(count) }
  claim every tally in @firings {
    every count in tally { is_in_range(count) }
  }

// The maps hold all that happened in their runs, and nothing else.
pub spec fn Maps.agree_with(self, recording: Recording) -> Bool { @has_counts_of(recording, @runs) }

spec fn Maps.has_counts_of(self, recording: Recording, runs: [Run]) -> Bool {
  @firings.size == recording.cells.size
    and (every spot in 0..spot_count {
      @time[spot] == runs.sum(run => time_at(recording.route, run, spot))
    })
    and (every cell, train in recording.cells {
      every spot in 0..spot_count {
        @firings[cell][spot] == runs.sum(run => firings_at(recording.route, train, run, spot))
      }
    })
}

pub fn Maps.new(recording: Recording, runs: [Run], is_smoothed: Bool = false) -> Maps {
  proved require runs.size <= most_runs
  claim never panics
  claim result.runs == runs and result.agree_with(recording)
  claim result.is_smoothed == is_smoothed

  var maps = Maps {
    runs,
    time: empty_tally(),
    firings: List.filled(recording.cells.size, empty_tally()),
    is_smoothed,
  }

  for done, run in runs {
    invariant maps.runs == runs and maps.has_counts_of(recording, runs[..done])

    proof sums_are_in_range(recording, runs[..done + 1])
    maps.add_run(recording, run, 1)
  }

  maps
}

// The maps as they'd be without any run that touches the span. Taking a run out is much quicker
// than counting all the others again.
pub fn Maps.without(self, recording: Recording, span: Span) -> Maps {
  proved require @agree_with(recording)
  claim never panics
  claim result.runs == @runs.filter(run => not run.span.overlaps(span))
  claim result.agree_with(recording) and result.is_smoothed == @is_smoothed
  claim every spot in 0..spot_count { result.time[spot] <= @time[spot] }

  var maps = Maps { ..self, runs: [] }
  for done, run in @runs {
    invariant maps.runs == @runs[..done].filter(kept => not kept.span.overlaps(span))
    invariant maps.has_counts_of(recording, maps.runs + @runs[done..])

    proof sums_are_in_range(recording, maps.runs + @runs[done + 1..])
    if run.span.overlaps(span) { maps.add_run(recording, run, -1) } else { maps.runs.push(run) }
  }

  maps
}

// A weight of -1 takes the run out again. Either way, `runs` is left to the caller.
fn Maps.add_run(edit self, recording: Recording, run: Run, weight: Weight) {
  proved require @firings.size == recording.cells.size
  proved require every spot in 0..spot_count {
    is_in_range(@time[spot] + weight * time_at(recording.route, run, spot))
      and every cell, train in recording.cells {
        is_in_range(@firings[cell][spot] + weight * firings_at(recording.route, train, run, spot))
      }
  }

  claim @runs == old @runs and @firings.size == recording.cells.size
  claim every spot in 0..spot_count {
    @time[spot] == (old @time)[spot] + weight * time_at(recording.route, run, spot)
  }

  claim every cell, train in recording.cells {
    every spot in 0..spot_count {
      @firings[cell][spot]
        == (old @firings)[cell][spot] + weight * firings_at(recording.route, train, run, spot)
    }
  }

  add_time(edit @time, recording.route, run, weight)
  for cell, train in recording.cells {
    add_firings(edit @firings[cell], recording.route, train, run, weight)
  }
}

// How many times the cell fired in the maps' runs.
pub fn Maps.firing_count(self, cell: Size) -> Int {
  require cell < @firings.size

  @firings[cell].sum()
}

pub fn Maps.is_visited(self, spot: Spot) -> Bool { @time[spot] > 0 }

pub fn Maps.visited_spots(self) -> List<Spot> {
  claim every spot: Spot { result.has(spot) == (@time[spot] > 0) }

  var spots = List<Spot>()
  for spot in 0..spot_count {
    if @is_visited(spot) { spots.push(spot) }
  }

  spots
}

// A cell's firings in some bins, and the milliseconds that the rat spent in them.
pub data Pool { firings: Int = 0, time: Int = 0 }

pub fn Pool.rate(self) -> F64 {
  require @time > 0

  F64(@firings) * F64(second) / F64(@time)
}

// A tally's count at a spot, with those of the 5 cm on either side that go the same way. This calls
// none of the code that it judges.
spec fn around(tally: Tally, spot: Spot) -> Int {
  to_west = if spot == 0 or spot == 60 { 0 } else { tally[spot - 1] }
  to_east = if spot == 59 or spot == 119 { 0 } else { tally[spot + 1] }
  to_west + tally[spot] + to_east
}

// Adds up a bin and its neighbors, in one direction.
pub fn Maps.pool(self, cell: Size, center: Spot) -> Pool {
  require cell < @firings.size
  claim result.firings == around(@firings[cell], center) and result.time == around(@time, center)
  claim result.time >= 0
  claim (result.time > 0) == any bin in 0..bin_count {
    (bin - bin_of(center)).abs() <= 1 and @time[heading_of(center).spot(bin)] > 0
  }

  (first, last) = bins_around(bin_of(center))
  var sum = Pool {}
  for bin in first..=last {
    spot = heading_of(center).spot(bin)
    sum.firings += @firings[cell][spot]
    sum.time += @time[spot]
  }

  sum
}

// What the spot's rate is worked out from. Smoothing never fills in a spot that wasn't visited.
pub fn Maps.counts(self, cell: Size, spot: Spot) -> Pool? {
  require cell < @firings.size
  claim (result is none) == (@time[spot] <= 0)
  claim if result is some(counts) {
    counts.time > 0
      and if @is_smoothed {
        counts.firings == around(@firings[cell], spot) and counts.time == around(@time, spot)
      } else {
        counts.firings == @firings[cell][spot] and counts.time == @time[spot]
      }
  }

  if not @is_visited(spot) { return none }
  if @is_smoothed { return @pool(cell, spot) }
  Pool { firings: @firings[cell][spot], time: @time[spot] }
}

// Firings for each second that the rat spent at the spot, or with smoothing at it and its
// neighbors. Where it spent none, nothing is known, which isn't the same as a rate of zero.
pub fn Maps.rate(self, cell: Size, spot: Spot) -> F64? {
  require cell < @firings.size
  claim (result is none) == (@time[spot] <= 0)

  // The rate that's drawn is the answer to the sum that's shown.
  claim if @counts(cell, spot) is some(counts) {
    result is some(rate) and rate == F64(counts.firings) * 1000.0 / F64(counts.time)
  }

  @counts(cell, spot).map(counts => counts.rate())
}

// One cell's rates along the track, from west to east.
pub fn Maps.rates(self, cell: Size, heading: Heading) -> List<F64?> {
  require cell < @firings.size
  claim result.size == bin_count
  claim every bin in 0..bin_count { identical(result[bin], @rate(cell, heading.spot(bin))) }

  List.filled_by(bin_count, bin => @rate(cell, heading.spot(bin)))
}

// The cell's highest rate in either direction, or 0 if it has none.
pub fn Maps.top_rate(self, cell: Size) -> F64 {
  require cell < @firings.size

  @visited_spots().filter_map(spot => @rate(cell, spot)).max() else 0.0
}

// A spot is blank just when the rat wasn't there at any moment of the maps' runs.
pub proof fn blank_means_unvisited(recording: Recording, maps: Maps, cell: Size, spot: Spot) {
  require maps.agree_with(recording) and cell < recording.cells.size

  claim (maps.rate(cell, spot) is none)
    == every run in maps.runs { is_absent(recording.route, run, spot) }

  no_time_means_absent(recording.route, maps.runs, spot)
}

// A student can get a smoothed sum by adding up the plain ones within 5 cm of it, in the same
// direction. A blank has no sum, and hides nothing that's added.
pub proof fn a_smoothed_sum_adds_up_plain_ones(
  recording: Recording,
  runs: [Run],
  cell: Size,
  heading: Heading,
  bin: Bin,
) {
  require runs.size <= most_runs and cell < recording.cells.size

  spec plain = Maps(recording, runs)
  spec smoothed = Maps(recording, runs, is_smoothed: true)
  spec west = shown_at(plain, cell, heading, bin - 1)
  spec own = shown_at(plain, cell, heading, bin)
  spec east = shown_at(plain, cell, heading, bin + 1)
  claim match smoothed.counts(cell, heading.spot(bin)) {
    some(sum) => sum.firings == west.firings + own.firings + east.firings
      and sum.time == west.time + own.time + east.time
    none => plain.counts(cell, heading.spot(bin)) is none
  }

  prove every spot in 0..spot_count { plain.time[spot] > 0 or plain.firings[cell][spot] == 0 } by {
    no_time_means_absent(recording.route, runs, spot)
  }
}

// The sum that's shown for a bin, or nothing for one that's blank or off the track.
spec fn shown_at(maps: Maps, cell: Size, heading: Heading, bin: Int) -> Pool {
  require cell < maps.firings.size

  if 0 <= bin < 60 { maps.counts(cell, heading.spot(bin)) else Pool {} } else { Pool {} }
}

// Taking runs out gives just the maps that counting the others afresh would.
pub proof fn taking_out_equals_counting_afresh(recording: Recording, maps: Maps, span: Span) {
  require maps.agree_with(recording)

  claim identical(
    maps.without(recording, span),
    Maps(recording, maps.runs.filter(run => not run.span.overlaps(span)), maps.is_smoothed),
  )
}

// The two recordings differ only in where the rat was, and which cells fired, during the span.
pub spec fn agree_outside(real: Recording, other: Recording, span: Span) -> Bool {
  real.cells.size == other.cells.size
    and (every time: Time {
      span.has(time) or real.route.at(time) == other.route.at(time)
    })
    and every cell, train in real.cells {
      train.times.filter(time => not span.has(time))
        == other.cells[cell].times.filter(time => not span.has(time))
    }
}

// Nothing that happened in a span shows in the maps that it's read with. Had the rat been elsewhere
// then, or had other cells fired, those maps would be the same.
pub proof fn a_span_leaves_no_trace(
  real: Recording,
  other: Recording,
  runs: [Run],
  is_smoothed: Bool,
  span: Span,
) {
  require agree_outside(real, other, span) and runs.size <= most_runs

  claim identical(
    Maps(real, runs, is_smoothed).without(real, span),
    Maps(other, runs, is_smoothed).without(other, span),
  )

  sums_agree(real, other, runs.filter(run => not run.span.overlaps(span)), span)
}
