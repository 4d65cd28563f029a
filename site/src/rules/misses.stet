// Where along the track the reading misses.
must not panic

import ./recording { Recording }
import ./span { Span, hour }
import ./stretch { TrackStretch }
import ./study { Study, average, error_of, run_step }
import ./track { Distance, Place, Route, bin_at, bin_count }

part proofs/misses

// One step of a run. `place` is where the rat truly was at its middle, and `miss` is how far from
// there the reading is, if it was read.
pub data Step { span: Span, place: Place, miss: Distance? }

pub type Steps = List<Step> where it.size <= hour

// The steps of every run, whether or not it's in the maps.
pub fn running_steps(study: Study, recording: Recording) -> Steps {
  proved require study.is_of(recording)
  claim result.map(step => step.span)
    == study.reports.flat_map(report => report.run.span.pieces(200))
  claim every step in result { step == step_at(study, recording.route, step.span) }

  var steps = List<Step>()
  for done, report in study.reports {
    invariant steps.map(step => step.span)
      == study.reports[..done].flat_map(earlier => earlier.run.span.pieces(200))
    invariant steps.size <= if done == 0 { 0 } else { study.reports[done - 1].run.span.to }

    pieces = report.run.span.pieces(run_step)
    proof pieces_fit(report.run.span, pieces)
    steps.append(pieces.map(span => step_at(study, recording.route, span)))
  }

  steps
}

fn step_at(study: Study, route: Route, span: Span) -> Step {
  claim result.span == span and result.place == route.at((span.from + span.to) / 2)

  miss = study.reading_at(span.from).map(reading => error_of(reading, route))
  Step { span, place: route.at(span.middle()), miss }
}

// How some steps were read. `miss` is the average of those that were, and `percent_read` is their
// share of all the steps' time. Both are rounded down, as the study's own are.
pub data Summary { step_count: Size, miss: Distance?, percent_read: Int }

fn summarize(steps: Steps) -> Summary {
  claim result.step_count == steps.size
  claim (result.miss is none) == every step in steps { step.miss is none }
  spec misses = steps.filter_map(step => step.miss)
  claim if result.miss is some(miss) { miss == misses.sum() / misses.size }

  time = steps.sum(step => Int(step.span.length()))
  time_read = steps.filter(step => step.miss is not none).sum(step => Int(step.span.length()))
  Summary {
    step_count: steps.size,
    miss: average(steps.filter_map(step => step.miss)),
    percent_read: 100 * time_read / max(time, 1),
  }
}

// A summary for each 5 cm, from west to east.
pub fn along_track(steps: Steps) -> List<Summary> {
  claim result.size == 60
  claim every bin, summary in result {
    summary == summarize(steps.filter(step => 50 * bin <= step.place < 50 * (bin + 1)))
  }

  // No step is lost, or counted twice.
  claim result.sum(summary => summary.step_count) == steps.size

  var bars = List<Summary>()
  for bin in 0..bin_count {
    invariant bars.sum(bar => bar.step_count) == steps.count(step => step.place < 50 * bin)

    bars.push(summarize(steps.filter(step => bin_at(step.place) == bin)))
  }

  bars
}

pub data Split { inside: Summary, elsewhere: Summary }

pub fn split_by(steps: Steps, stretch: TrackStretch) -> Split {
  claim result.inside == summarize(steps.filter(step => stretch.has(step.place)))
  claim result.elsewhere == summarize(steps.filter(step => not stretch.has(step.place)))

  // No step is lost, or counted twice.
  claim result.inside.step_count + result.elsewhere.step_count == steps.size

  Split {
    inside: summarize(steps.filter(step => stretch.has(step.place))),
    elsewhere: summarize(steps.filter(step => not stretch.has(step.place))),
  }
}
