// The whole analysis of a recording.
must not panic

import ./bursts { Period, divide_rest }
import ./choices { Choices }
import ./decoder { Decoder, Reading, read_left_out, readings_fit }
import ./favorites { Favorite, find_favorite }
import ./hearing { Hearing }
import ./maps { Maps }
import ./recording { Recording }
import ./runs { Run, find_runs, rests_around }
import ./span { Span, Time, hour }
import ./sweeps { Sweep, find_sweep }

part lookups, proofs/study

// How many milliseconds go into one reading. The livelier the cells, the shorter that can be.
pub const run_step = 200
pub const quiet_step = 500
pub const burst_step = 20

// Other modules get one only from `Study.new`, and can't change it.
pub type Study {
  pub readonly choices: Choices,
  pub readonly maps: Maps,
  pub readonly favorites: List<Favorite?>,
  pub readonly runs: List<Run>,
  pub readonly rests: List<Span>,
  pub readonly readings: List<Reading>,
  pub readonly sweeps: List<Sweep>,
}
  claim @runs.size <= hour and @favorites.size == @maps.firings.size
  claim decoder.are_in_order(@readings)
  // The cells never name a place that the rat didn't visit in the chosen runs.
  claim are_visited(@readings, @maps)
  // No sweep is found while the rat runs.
  claim every sweep in @sweeps {
    every run in @runs { not sweep.span.overlaps(run.span) }
  }

// The study is of this recording, and keeps the rules.
pub spec fn Study.is_of(self, recording: Recording) -> Bool {
  runs = find_runs(recording.route)
  hearing = @choices.hearing
  @runs == runs
    and @rests == rests_around(runs)
    and @has_chosen_maps(recording, runs)
    and (every run in runs {
      is_read_left_out(@readings, recording, @maps, hearing, run.span)
    })
    and every rest in @rests {
      is_read_in_periods(@readings, recording, Decoder(@maps, hearing), rest)
    }
}

pub fn Study.new(recording: Recording, asked: Choices) -> Study {
  claim terminates
  claim result.is_of(recording)
  claim result.choices == asked.fitted(result.runs.size)

  runs = find_runs(recording.route)
  analyze(recording, runs, asked.fitted(runs.size))
}

fn analyze(recording: Recording, runs: [Run], choices: Choices) -> Study {
  proved require runs == find_runs(recording.route)
  proved require 0 <= choices.first_run <= choices.last_run <= runs.size
  claim result.is_of(recording) and result.choices == choices

  rests = rests_around(runs)
  maps = Maps(recording, runs[max(choices.first_run - 1, 0)..choices.last_run], choices.is_smoothed)
  favorites = List.filled_by(recording.cells.size, cell => find_favorite(maps, cell))

  // No rest is part of any map, so one decoder does for them all.
  reader = Decoder(maps, choices.hearing)
  var found = Findings {}
  for i, rest in rests {
    // All that's been read lies before this rest, so nothing that's added later can touch it.
    invariant end_by(found.readings, if i < rests.size { rests[i].from } else { hour })
    invariant every sweep in found.sweeps {
      every run in runs { not sweep.span.overlaps(run.span) }
    }

    invariant every done in 0..min(i, runs.size) {
      is_read_left_out(found.readings, recording, maps, choices.hearing, runs[done].span)
    }

    invariant every done in 0..i {
      is_read_in_periods(found.readings, recording, reader, rests[done])
    }

    found.read_rest(recording, reader, rest)
    if runs.get(i) is some(run) { found.read_run(recording, maps, choices.hearing, run) }
  }

  Findings { readings, sweeps } = take found
  Study { choices, maps, favorites, runs, rests, readings, sweeps }
}

// What has been read so far, going through the hour from its start.
type Findings { readings: List<Reading> = [], sweeps: List<Sweep> = [] }

fn Findings.read_run(edit self, recording: Recording, maps: Maps, hearing: Hearing, run: Run) {
  proved require maps.agree_with(recording) and end_by(@readings, run.span.from)
  claim end_by(@readings, run.span.to) and agree_before(@readings, old @readings, run.span.from)
  claim is_read_left_out(@readings, recording, maps, hearing, run.span)
  claim if are_visited(old @readings, maps) { are_visited(@readings, maps) }
  claim identical(@sweeps, old @sweeps)

  readings = read_left_out(recording, maps, hearing, run.span, run_step)
  add_readings(edit @readings, readings, proof_only(run.span))
}

fn Findings.read_rest(edit self, recording: Recording, reader: Decoder, rest: Span) {
  proved require reader.maps.agree_with(recording)
  proved require every run in reader.maps.runs { not run.span.overlaps(rest) }
  proved require end_by(@readings, rest.from)
  claim end_by(@readings, rest.to) and agree_before(@readings, old @readings, rest.from)
  claim is_read_in_periods(@readings, recording, reader, rest)
  claim if are_visited(old @readings, reader.maps) { are_visited(@readings, reader.maps) }
  claim every sweep in @sweeps {
    rest.holds(sweep.span) or any known in old @sweeps { known.span == sweep.span }
  }

  periods = divide_rest(recording.cells, rest)
  for i, period in periods {
    // All that's been read lies before this period.
    invariant end_by(@readings, if i < periods.size { periods[i].span.from } else { rest.to })
    invariant every done in 0..i { is_read(@readings, recording, reader, periods[done]) }

    readings =
      reader.read(recording.cells, period.span, step_in(period), proof_only(recording.route))
    proof readings_fit(readings, hour)
    if period.is_burst and find_sweep(period.span, readings, reader.maps) is some(sweep) {
      @sweeps.push(sweep)
    }

    add_readings(edit @readings, readings, proof_only(period.span))
  }
}

fn add_readings(edit readings: List<Reading>, take more: List<Reading>, span: ProofOnly<Span>) {
  proved require end_by(readings, span.from) and decoder.are_in_order(more)
  proved require every reading in more { span.holds(reading.span) }
  claim end_by(readings, span.to) and agree_before(readings, old readings, span.from)
  claim identical(touching(readings, span), old more)

  readings.append(more)
}

fn step_in(period: Period) -> Time {
  claim result == if period.is_burst { 20 } else { 500 }

  if period.is_burst { burst_step } else { quiet_step }
}
