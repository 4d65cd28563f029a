import ../invent/session { invent_session }
import ./bayes { bin_by_hand }
import ./choices { Choices }
import ./hearing { Hearing }
import ./maps { Maps }
import ./runs { find_runs }
import ./samples { only }

fn step_of(place: Place, length: Int, miss: Distance?) -> Step {
  Step { span: Span { from: 0, to: length }, place, miss }
}

// The first is just west of 100 cm, and the last is at 200 cm.
const few_steps: Steps = [
  step_of(999, 200, 7),
  step_of(1000, 200, 10), step_of(1049, 300, 21), step_of(1020, 399, none),
  step_of(1999, 200, 100),
  step_of(2000, 200, none),
]

test "a bar averages its steps that were read, and knows no steps from none read" {
  bars = along_track(few_steps)
  expect bars[20] == Summary { step_count: 3, miss: 15, percent_read: 55 }
  expect bars[40] == Summary { step_count: 1, miss: none, percent_read: 0 }
  expect bars[21] == Summary { step_count: 0, miss: none, percent_read: 0 }
}

test "a stretch has its west end but not its east, and averages steps and not bars" {
  split = split_by(few_steps, TrackStretch { west: 100, east: 200 })
  expect split.inside == Summary { step_count: 4, miss: 43, percent_read: 63 }
  expect split.elsewhere == Summary { step_count: 2, miss: 7, percent_read: 50 }
  expect split_by(few_steps, TrackStretch { west: 100, east: 100 }).inside.step_count == 0
}

// The average distance from the rat at the middle of each reading that's in one of the runs, and
// the percent of the runs' time that those cover.
fn figures_by_hand(study: Study, route: Route, runs: [Run]) -> (Int?, Int) {
  readings = study.readings.filter(reading => runs.any(run => run.span.holds(reading.span)))
  if readings.is_empty() { return (none, 0) }
  total = readings.sum(reading => {
    true_place = route.places[(reading.span.from + reading.span.to) / 2 / 20]
    (reading.best % 60 * 50 + 25 - true_place).abs()
  })

  time_read = readings.sum(reading => Int(reading.span.to - reading.span.from))
  (total / readings.size, 100 * time_read / runs.sum(run => Int(run.span.to - run.span.from)))
}

fn figures_of(summary: Summary) -> (Int?, Int) {
  (summary.miss.map(miss => Int(miss)), summary.percent_read)
}

test "the score, the whole track and each run have the figures that the readings give by hand" {
  set_time_limit(120s)
  recording = invent_session(each(1, 3)).recording
  choices = each(Choices {}, Choices { last_run: 1 }, Choices { hearing: only([2, 11, 30]) })
  study = Study(recording, choices)
  score = Score(study, recording)
  expect figures_of(score.overall) == figures_by_hand(study, recording.route, study.runs)
  expect split_by(score.steps, TrackStretch { west: 0, east: 300 }).inside == score.overall
  for i, report in score.reports {
    expect figures_of(report.summary) == figures_by_hand(study, recording.route, [study.runs[i]])
  }
}

test "runs are read to within a bin, and worse with few cells" {
  recording = invent_session(each(1..=3)).recording
  usual = Score(Study(recording, Choices {}), recording)
  usual_miss = usual.overall.miss else panic("some runs are read")
  expect usual_miss <= 50 and usual.overall.percent_read >= 95
  expect usual.reports.all(report => report.summary.miss is some(miss) and miss <= 150)

  few = Score(Study(recording, Choices { hearing: Hearing.first(5) }), recording).overall
  expect few.miss is some(miss) and miss > 2 * usual_miss
  expect few.percent_read < usual.overall.percent_read
}

test "every bar is as it is by hand, with runs that are in the maps and runs that aren't" {
  set_time_limit(120s)
  recording = invent_session(2).recording
  runs = find_runs(recording.route)
  heard = [0, 5, 13, 21, 38]

  // The misses of each bin's steps, which are none where they weren't read.
  var by_bin = List.filled(60, List<Int?>())
  for run in runs {
    maps = Maps(recording, runs[..3].filter(other => other != run))
    step_count = max((run.span.to - run.span.from) / 200, 1)
    for i in 0..step_count {
      from = run.span.from + 200 * i
      to = if i == step_count - 1 { run.span.to } else { from + 200 }
      place = recording.route.places[(from + to) / 2 / 20]
      read_bin = bin_by_hand(maps, recording.cells, heard, Span { from, to })
      by_bin[place / 50].push(read_bin.map(bin => (50 * bin + 25 - place).abs()))
    }
  }

  study = Study(recording, Choices { last_run: 3, hearing: only(heard) })
  for bin, bar in along_track(Score(study, recording).steps) {
    misses = by_bin[bin].filter_map(miss => miss)
    expect bar.step_count == by_bin[bin].size
    expect bar.miss.map(miss => Int(miss))
      == if misses.is_empty() { none } else { some(misses.sum() / misses.size) }
  }
}
