// The terms in which a study's claims are written.
part of study

// The maps hold the chosen runs and no others, and the favorites are those of the maps.
spec fn Study.has_chosen_maps(self, recording: Recording, runs: [Run]) -> Bool {
  0 <= @choices.first_run <= @choices.last_run <= runs.size
    and @maps.runs == runs[max(@choices.first_run - 1, 0)..@choices.last_run]
    and (every i, run in runs { @maps.runs.has(run) == @choices.has_run(i + 1) })
    and @maps.agree_with(recording)
    and @maps.is_smoothed == @choices.is_smoothed
    and @favorites.size == recording.cells.size
    and every cell, favorite in @favorites { favorite == find_favorite(@maps, cell) }
}

// All the readings that touch the run come from maps that leave it out.
spec fn is_read_left_out(
  readings: [Reading],
  recording: Recording,
  maps: Maps,
  hearing: Hearing,
  run: Span,
) -> Bool {
  maps.agree_with(recording)
    and identical(touching(readings, run), read_left_out(recording, maps, hearing, run, run_step))
}

spec fn is_read_in_periods(
  readings: [Reading],
  recording: Recording,
  reader: Decoder,
  rest: Span,
) -> Bool {
  every period in divide_rest(recording.cells, rest) {
    is_read(readings, recording, reader, period)
  }
}

spec fn is_read(
  readings: [Reading],
  recording: Recording,
  reader: Decoder,
  period: Period,
) -> Bool {
  reader.maps.agree_with(recording)
    and (every run in reader.maps.runs { not run.span.overlaps(period.span) })
    and identical(
      touching(readings, period.span),
      reader.read(recording.cells, period.span, step_in(period), recording.route),
    )
}

spec fn touching(readings: [Reading], span: Span) -> [Reading] {
  readings.filter(reading => reading.span.from < span.to and span.from < reading.span.to)
}

spec fn are_visited(readings: [Reading], maps: Maps) -> Bool {
  every reading in readings { maps.time[reading.best] > 0 }
}

spec fn end_by(readings: [Reading], time: Time) -> Bool {
  decoder.are_in_order(readings) and every reading in readings { reading.span.to <= time }
}

spec fn agree_before(readings: [Reading], others: [Reading], time: Time) -> Bool {
  every span: Span {
    if span.to <= time { identical(touching(readings, span), touching(others, span)) }
  }
}
