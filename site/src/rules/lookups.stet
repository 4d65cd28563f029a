// What a study says of any moment of the hour.
part of study

// The readings that touch the span.
pub fn Study.readings_in(self, span: Span) -> [Reading] {
  claim identical(result, touching(@readings, span))

  first = @readings.partition_point(reading => reading.span.to <= span.from)
  end = @readings.partition_point(reading => reading.span.from < span.to)
  @readings[first..end]
}

pub fn Study.reading_at(self, time: Time) -> Reading? {
  claim identical(
    result,
    @readings.first_where(reading => reading.span.from <= time < reading.span.to),
  )

  next = @readings.partition_point(reading => reading.span.to <= time)
  reading = try @readings.get(next)
  if reading.span.has(time) { reading } else { none }
}

// What the rat is doing. Runs and sweeps are given by their positions in the study's lists.
pub type Activity = running(Size) | sweeping(Size) | resting

pub fn Study.activity_at(self, time: Time) -> Activity {
  claim match result {
    :running(i) => i < @runs.size and @runs[i].span.has(time)
    :sweeping(i) => i < @sweeps.size and @sweeps[i].span.has(time)
    :resting => every sweep in @sweeps { not sweep.span.has(time) }
  }

  claim (result is :running(_)) == any run in @runs { run.span.has(time) }

  if @runs.find_where(run => run.span.has(time)) is some(i) { return :running(i) }
  if @sweeps.find_where(sweep => sweep.span.has(time)) is some(i) { return :sweeping(i) }
  :resting
}
