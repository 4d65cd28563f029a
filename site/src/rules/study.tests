import ../invent/ripples { Ripple }
import ../invent/session { invent_session }
import ../screen/words
import ./bayes { bin_by_hand }
import ./hearing { all_cells }
import ./misses { Score }
import ./samples { only }
import ./track
import ./train { Train }

fn is_replay(ripple: Ripple, sweep: Sweep) -> Bool {
  :replay(from, to, heading) = ripple.content else return false
  ripple.span.overlaps(sweep.span)
    and (to > from) == (sweep.to > sweep.from)
    and sweep.kind == if (to > from) == (heading == :east) { :forward } else { :reverse }
}

test "nearly every invented replay is found, whole and the right way round, and little else" {
  session = invent_session(each(1..=3))
  sweeps = Study(session.recording, Choices {}).sweeps
  replays = session.ripples.count(ripple => ripple.content != :jumble)
  found = session.ripples.count(ripple => sweeps.count(sweep => is_replay(ripple, sweep)) == 1)
  split = session.ripples.count(ripple => sweeps.count(sweep => is_replay(ripple, sweep)) > 1)
  expect split <= 1
  expect found * 100 >= replays * 85
  expect found * 100 >= sweeps.size * 98
}

test "however few the runs, a sweep that's called forward or reverse nearly always is" {
  set_time_limit(120s)
  session = invent_session(each(1, 2))
  (first_run, last_run) = each((1, 1), (2, 2), (101, 101), (1, 2), (1, 3))
  sweeps = Study(session.recording, Choices { first_run, last_run }).sweeps
  called = sweeps.filter(sweep => sweep.kind != :unknown)
  right = called.count(sweep => session.ripples.any(ripple => is_replay(ripple, sweep)))
  expect not sweeps.is_empty() and right * 100 >= called.size * 95

  // Two runs have been both ways, which is enough to tell.
  if first_run < last_run { expect called.size * 100 >= sweeps.size * 95 }
}

test "a cell that fires in only one run tells the decoder nothing about that run" {
  route = invent_session(1).recording.route
  time = find_runs(route)[each(0, 70)].span.middle()
  study = Study(Recording { route, cells: [Train([time, time, time]), Train([])] }, Choices {})

  // Its own maps would point straight at the rat. The others leave every visited spot as likely.
  expect study.readings.is_empty()
}

test "a cell that fires in two runs points, in each, only to where it fired in the other" {
  route = invent_session(1).recording.route
  runs = find_runs(route)
  times = [runs[0].span.middle(), runs[70].span.middle()]
  bins = times.map(time => track.bin_at(route.at(time)))
  cell = Train(times.flat_map(time => [time, time, time]))
  study = Study(Recording { route, cells: [cell, Train([])] }, Choices {})
  expect study.readings.size == 2 and bins[0] != bins[1]
  for i, reading in study.readings {
    expect reading.span.has(times[i]) and track.bin_of(reading.best) == bins[1 - i]

    // The rat's real bin is no likelier than the next, where the cell never fired.
    expect reading.chances[bins[i]] == reading.chances[bins[i] + 1]
  }
}

// "Before the gate opened" takes the 58 runs that were over by then. Run 59 was under way, but
// didn't pass the gate.
test "maps from before the gate opened are blank beyond it, and nothing is read there" {
  recording = invent_session(1).recording
  last_run = each(58, 59)
  study = Study(recording, Choices { last_run, is_smoothed: each(false, true) })
  gate = track.bin_at(track.gate_place)
  expect study.maps.runs.size == last_run
  expect Score(study, recording).overall.miss is some(miss) and miss > 150
  expect study.maps.visited_spots().all(spot => track.bin_of(spot) < gate)
  expect study.readings.all(reading => reading.chances[gate..].sum() == 0.0)
}

test "with maps from one run, that's the only run that can't be read" {
  recording = invent_session(1).recording
  study = Study(recording, Choices { first_run: 3, last_run: 3 })
  for i, report in Score(study, recording).reports {
    expect (report.summary.miss is none) == (i == 2)
  }

  // It's for want of maps, and not because their spots tie.
  expect study.maps.without(recording, study.runs[2].span).visited_spots().is_empty()
}

test "looking up readings agrees with going through them all" {
  study = Study(invent_session(1).recording, Choices {})
  for i in 1..study.readings.size {
    expect study.readings[i - 1].span.to <= study.readings[i].span.from
  }

  for time in [0, 7001, study.sweeps[0].span.from, study.runs[9].span.to, span.hour] {
    around = Span { from: max(time - 700, 0), to: time }
    expect study.reading_at(time) == study.readings.first_where(reading => reading.span.has(time))
    expect study.readings_in(around)
      == study.readings.filter(reading => reading.span.overlaps(around))
  }
}

test "choices that ask for runs past the end get the last run" {
  study = Study(invent_session(2).recording, Choices { first_run: 200, last_run: 206 })
  expect study.choices == Choices { first_run: 184, last_run: 184, hearing: all_cells }
  expect study.maps.runs == [study.runs[183]]
}

test "one cell alone never gives a reading" {
  choices = Choices { hearing: Hearing.first(1), is_smoothed: each(false, true) }
  recording = invent_session(each(1..=6)).recording
  study = Study(recording, choices)
  expect study.readings.size == 0 and study.sweeps.is_empty()
  score = Score(study, recording)
  for summary in [score.overall] + score.reports.map(report => report.summary) {
    expect summary.miss is none and summary.percent_read == 0
  }
}

// How many readings a rat's hour has, the average miss, and the percentage of running that's read.
fn figures(rat: Int, choices: Choices) -> (Int, Text?, Int) {
  recording = invent_session(rat).recording
  study = Study(recording, choices)
  overall = Score(study, recording).overall
  (study.readings.size, overall.miss.map(words.centimeters), overall.percent_read)
}

test figures {
  1, Choices { hearing: Hearing.first(2) }              => (6113, "74 cm", 73)
  3, Choices { last_run: 1, hearing: Hearing.first(2) } => (980, "27 cm", 7)
  3, Choices { hearing: Hearing.first(2) }              => (2234, "32 cm", 19)
  1, Choices { last_run: 1 }                            => (13_032, "29 cm", 99)
  1, Choices {}                                         => (13_351, "3 cm", 100)
}

test "with all the cells and many runs, ties cost no readings and no sweeps" {
  recording = invent_session(1).recording

  // The first is what the page shows for "Before the gate opened".
  for (last_run, miss, sweep_count) in [(58, "35 cm", 95), (59, "34 cm", 97)] {
    expect figures(1, Choices { last_run }) == (13_351, miss, 100)
    expect Study(recording, Choices { last_run }).sweeps.size == sweep_count
  }

  expect Study(recording, Choices {}).sweeps.size == 191
}

fn first(count: Int) -> List<Int> { List.filled_by(count, cell => cell) }

test "every step of the runs, the rests and the bursts is read as it is by hand" {
  set_time_limit(120s)
  recording = invent_session(3).recording
  (last_run, heard, is_smoothed) = each<(Int, List<Int>, Bool)>(
    (1, first(2), false),
    (1, first(40), false),
    (2, first(3), false),
    (2, first(40), false),
    (4, first(2), false),
    (3, [1, 8, 22, 39], false),
    (1, first(2), true),
    (3, [1, 8, 22, 39], true),
  )
  runs = find_runs(recording.route)

  // Each run and each period of a rest, and the length of its steps.
  var spans = runs.map(run => (run.span, 200))
  for rest in rests_around(runs) {
    for period in divide_rest(recording.cells, rest) {
      spans.push((period.span, if period.is_burst { 20 } else { 500 }))
    }
  }

  study = Study(recording, Choices { last_run, hearing: only(heard), is_smoothed })
  for (whole, length) in spans {
    maps = Maps(recording, runs[..last_run].filter(run => run.span != whole), is_smoothed)
    for step in whole.pieces(length) {
      expect study.reading_at(step.from).map(reading => Int(track.bin_of(reading.best)))
        == bin_by_hand(maps, recording.cells, heard, step)
    }
  }
}

test "with no cell heard nothing is read, and the maps and favorites are as ever" {
  recording = invent_session(1).recording
  usual = Study(recording, Choices {})
  study = Study(recording, Choices { hearing: Hearing.first(0) })
  expect study.readings.is_empty() and study.sweeps.is_empty()
  expect Score(study, recording).overall.miss is none
  expect study.maps == usual.maps and study.favorites == usual.favorites
}

test "an ignored cell still helps to find bursts, but changes no reading of a run" {
  recording = invent_session(1).recording
  choices = Choices { hearing: all_cells.ignoring([0, 6, 22]) }
  var other = copy recording
  other.cells[0] = Train([])
  other.cells.swap(6, 22)
  (study, other_study) = (Study(recording, choices), Study(other, choices))
  for report in Score(study, recording).reports {
    expect report.summary.miss is not none
    expect study.readings_in(report.run.span) == other_study.readings_in(report.run.span)
  }

  // A burst is read in shorter steps.
  expect study.readings.map(reading => reading.span)
    != other_study.readings.map(reading => reading.span)
}

test "smoothing reads better from one run, and as well from them all" {
  (_, from_one, _) = figures(1, Choices { last_run: 1, is_smoothed: true })
  (_, from_all, percent) = figures(1, Choices { is_smoothed: true })
  expect from_one == "27 cm" and from_all == "3 cm" and percent == 100
}
