// The whole analysis of a recording.
import ./bursts { divide_rest }
import ./decoder { Decoder, Reading, read_left_out }
import ./favorites { Favorite, find_favorite }
import ./maps { Maps }
import ./recording { Recording }
import ./runs { Run, are_in_order, find_runs, rests_around }
import ./span { Span, Time }
import ./sweeps { Sweep, find_sweep }
import ./track { Route }

// How many milliseconds go into one reading. The livelier the cells, the shorter that can be.
pub const run_step = 200
pub const quiet_step = 500
pub const burst_step = 20

// The maps are built from the runs numbered `first_run` to `last_run`, counting from 1, and the
// decoder listens to the first `cell_count` cells. Unless they're given, it uses all that there
// are.
pub data Choices { first_run: Int = 1, last_run: Int = all, cell_count: Size = all }

const all = 1_000_000

// Choices that were made for one rat may ask for more runs than the next one has.
fn Choices.fitted(self, run_count: Size, cell_count: Size) -> Choices {
  claim 0 <= result.first_run <= result.last_run <= run_count

  last_run = @last_run.clamp(0, run_count)
  Choices {
    first_run: @first_run.clamp(0, last_run),
    last_run,
    cell_count: min(@cell_count, cell_count),
  }
}

pub fn Choices.has_run(self, number: Int) -> Bool { @first_run <= number <= @last_run }

// An error is the average distance between the place that's read and the true one, in millimeters.
// It's none if nothing could be read. `time_read` is how much of the run could be, in milliseconds.
pub data RunReport { run: Run, error: Int?, time_read: Int }

pub data Study {
  choices: Choices,
  maps: Maps,
  favorites: List<Favorite?>,
  rests: List<Span>,
  reports: List<RunReport> = [],
  error: Int? = none,
  readings: List<Reading> = [],
  sweeps: List<Sweep> = [],
}

pub fn Study.new(recording: Recording, asked: Choices) -> Study {
  runs = find_runs(recording.route)
  choices = asked.fitted(runs.size, recording.cells.size)
  maps = Maps(recording, runs[max(choices.first_run - 1, 0)..choices.last_run])
  favorites = List.filled_by(recording.cells.size, cell => find_favorite(maps, cell))

  var study = Study { choices, maps, favorites, rests: rests_around(runs) }
  study.read_runs(recording, runs)
  study.read_rests(recording, runs)
  study.readings.sort_by(reading => reading.span.from)
  study
}

fn Study.read_runs(edit self, recording: Recording, runs: [Run]) {
  proved require @maps.agree_with(recording)

  var all_errors = List<Int>()
  for run in runs {
    readings = read_left_out(recording, @maps, @choices.cell_count, run.span, run_step)
    errors = readings.map(reading => error_of(reading, recording.route))
    time_read = readings.sum(reading => Int(reading.span.length()))
    @reports.push(RunReport { run, error: average(errors), time_read })
    all_errors.append(errors)
    @readings.append(readings)
  }

  @error = average(all_errors)
}

// No rest is part of any map, so one decoder does for them all.
fn Study.read_rests(edit self, recording: Recording, runs: [Run]) {
  proved require @maps.agree_with(recording)
  proved require are_in_order(runs) and every run in @maps.runs { runs.has(run) }

  decoder = Decoder(@maps, @choices.cell_count)
  for rest in rests_around(runs) {
    for stretch in divide_rest(recording.cells, rest) {
      step = if stretch.is_burst { burst_step } else { quiet_step }
      readings = decoder.read(recording.cells, stretch.span, step, proof_only(recording.route))
      if stretch.is_burst and find_sweep(stretch.span, readings) is some(sweep) {
        @sweeps.push(sweep)
      }

      @readings.append(readings)
    }
  }
}

fn error_of(reading: Reading, route: Route) -> Int {
  (reading.place() - route.at(reading.span.middle())).abs()
}

fn average(numbers: [Int]) -> Int? {
  if numbers.is_empty() { none } else { numbers.sum() / numbers.size }
}

pub fn Study.running_time(self) -> Int { @reports.sum(report => Int(report.run.span.length())) }

// How much of the running time could be read, rounded down.
pub fn Study.percent_read(self) -> Int {
  100 * @reports.sum(report => report.time_read) / max(@running_time(), 1)
}

// The readings that touch the span.
pub fn Study.readings_in(self, span: Span) -> [Reading] {
  first = @readings.partition_point(reading => reading.span.to <= span.from)
  end = @readings.partition_point(reading => reading.span.from < span.to)
  @readings[first..end]
}

pub fn Study.reading_at(self, time: Time) -> Reading? {
  next = @readings.partition_point(reading => reading.span.to <= time)
  reading = try @readings.get(next)
  if reading.span.has(time) { reading } else { none }
}

// What the rat is doing. Runs and sweeps are given by their positions in the study's lists.
pub type Activity = running(Size) | sweeping(Size) | resting

pub fn Study.activity_at(self, time: Time) -> Activity {
  if @reports.find_where(report => report.run.span.has(time)) is some(i) { return :running(i) }
  if @sweeps.find_where(sweep => sweep.span.has(time)) is some(i) { return :sweeping(i) }
  :resting
}
