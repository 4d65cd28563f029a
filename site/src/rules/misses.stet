// Scores the readings of the runs against where the rat truly was.
must not panic

import ./decoder { Reading }
import ./recording { Recording }
import ./runs { Run }
import ./span { Span, hour }
import ./stretch { TrackStretch }
import ./study { Study, run_step }
import ./track { Distance, Place, Route, bin_at, bin_count }

part proofs/misses

// A miss is the distance between the place that's read and the true one, in millimeters.
fn miss_of(reading: Reading, route: Route) -> Distance {
  spec truth = route.at((reading.span.from + reading.span.to) / 2)
  claim result == max(reading.place(), truth) - min(reading.place(), truth)

  (reading.place() - route.at(reading.span.middle())).abs()
}

// One step of a run. `place` is where the rat truly was at its middle, and `miss` is none unless it
// was read.
pub data Step { span: Span, place: Place, miss: Distance? }

pub type Steps = List<Step> where it.size <= hour

fn step_at(study: Study, route: Route, span: Span) -> Step {
  claim result.span == span and result.place == route.at((span.from + span.to) / 2)

  miss = study.reading_at(span.from).map(reading => miss_of(reading, route))
  Step { span, place: route.at(span.middle()), miss }
}

// How some steps were read. `miss` is the average of those that were, and `percent_read` is their
// share of all the steps' time. Both are rounded down.
pub data Summary { step_count: Size, miss: Distance?, percent_read: Int }

// The rat ran, but none of that could be read.
pub fn Summary.is_unread(self) -> Bool { @step_count > 0 and @miss is none }

fn summarize(steps: Steps) -> Summary {
  claim result.step_count == steps.size
  claim (result.miss is none) == every step in steps { step.miss is none }
  spec known = steps.filter_map(step => step.miss)
  claim if result.miss is some(miss) { miss == known.sum() / known.size }

  misses = steps.filter_map(step => step.miss)
  time = steps.sum(step => Int(step.span.length()))
  time_read = steps.filter(step => step.miss is not none).sum(step => Int(step.span.length()))
  Summary {
    step_count: steps.size,
    miss: if misses.is_empty() { none } else { misses.sum() / misses.size },
    percent_read: 100 * time_read / max(time, 1),
  }
}

pub data RunReport { run: Run, summary: Summary }

// The steps of every run, whether or not it's in the maps, and how they were read.
pub data Score { steps: Steps, overall: Summary, reports: List<RunReport> }

pub fn Score.new(study: Study, recording: Recording) -> Score {
  proved require study.is_of(recording)
  claim terminates
  claim result.steps.map(step => step.span) == study.runs.flat_map(run => run.span.pieces(200))
  claim every step in result.steps { step == step_at(study, recording.route, step.span) }
  claim result.overall == summarize(result.steps)
  claim result.reports.size == study.runs.size
  claim every i, run in study.runs { result.reports[i].run == run }

  var steps = List<Step>(), reports = List<RunReport>()
  for done, run in study.runs {
    invariant steps.map(step => step.span)
      == study.runs[..done].flat_map(earlier => earlier.span.pieces(200))
    invariant steps.size <= if done == 0 { 0 } else { study.runs[done - 1].span.to }

    pieces = run.span.pieces(run_step)
    proof pieces_fit(run.span, pieces)
    own_steps = pieces.map(span => step_at(study, recording.route, span))
    reports.push(RunReport { run, summary: summarize(own_steps) })
    steps.append(own_steps)
  }

  Score { overall: summarize(steps), steps, reports }
}

// A summary for each 5 cm, from west to east.
pub fn along_track(steps: Steps) -> List<Summary> {
  claim result.size == 60
  claim every bin, summary in result {
    summary == summarize(steps.filter(step => 50 * bin <= step.place < 50 * (bin + 1)))
  }

  // No step is lost, or counted twice.
  claim result.sum(summary => summary.step_count) == steps.size

  var bars = List<Summary>()
  for bin in 0..bin_count {
    invariant bars.sum(bar => bar.step_count) == steps.count(step => step.place < 50 * bin)

    bars.push(summarize(steps.filter(step => bin_at(step.place) == bin)))
  }

  bars
}

pub data Split { inside: Summary, elsewhere: Summary }

pub fn split_by(steps: Steps, stretch: TrackStretch) -> Split {
  claim result.inside == summarize(steps.filter(step => stretch.has(step.place)))
  claim result.elsewhere == summarize(steps.filter(step => not stretch.has(step.place)))

  // No step is lost, or counted twice.
  claim result.inside.step_count + result.elsewhere.step_count == steps.size

  Split {
    inside: summarize(steps.filter(step => stretch.has(step.place))),
    elsewhere: summarize(steps.filter(step => not stretch.has(step.place))),
  }
}
