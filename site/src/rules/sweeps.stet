// A sweep is a burst in which the place that's read travels steadily along the track.
import ./decoder { Reading }
import ./maps { Maps }
import ./span { Span, hour }
import ./track { Heading, Place, bin_of, heading_of }

// A lone firing may be a stray, so only readings with more are used. It takes several of those,
// since a few can line up by chance.
const fewest_firings = 2
const fewest_readings = 6

// Place has to follow time this closely, as a correlation, for at least this many millimeters.
const least_correlation = 0.85
const shortest_sweep = 600

// No more than a third of its steps may leap further than this, in millimeters.
const longest_step = 400

// A sweep is reversed if it travels one way through the cells that mark the other.
pub table Kind | label: Str {
  forward      | "forward"
  reverse      | "reverse"
  unknown      | "forward or reverse"
}

pub data Sweep { span: Span, from: Place, to: Place, speed: F64, kind: Kind }

pub fn find_sweep(burst: Span, readings: [Reading], maps: Maps) -> Sweep? {
  proved require readings.size <= hour
  claim if result is some(sweep) { sweep.span == burst }

  usable = readings.filter(reading => reading.firings >= fewest_firings)
  firm = without_strays(usable)
  if firm.size < fewest_readings or is_jumpy(usable) { return none }

  line = try fit_line(firm)
  from = line.place_at(firm[0].span.middle())
  to = line.place_at(firm[firm.size - 1].span.middle())
  if line.correlation.abs() < least_correlation or (to - from).abs() < shortest_sweep {
    return none
  }

  kind = match usual_heading(firm, maps) {
    none => Kind.unknown
    some(heading) => if heading == Heading.between(from, to) { :forward } else { :reverse }
  }

  // Millimeters a millisecond are meters a second.
  Sweep { span: burst, from, to, speed: line.slope.abs().round_to(1), kind }
}

fn is_leap(from: Reading, to: Reading) -> Bool { (to.place() - from.place()).abs() > longest_step }

fn is_jumpy(readings: [Reading]) -> Bool {
  require not readings.is_empty()

  steps = List.filled_by(readings.size - 1, i => is_leap(readings[i], readings[i + 1]))
  3 * steps.count(is_long => is_long) > steps.size
}

// A stray is far from the readings on both sides of it. Just one would spoil the fit of a line.
fn without_strays(readings: [Reading]) -> List<Reading> {
  claim result.size <= readings.size

  var kept = List<Reading>()
  for i, reading in readings {
    has_neighbor =
      [i - 1, i + 1].any(j => readings.get(j) is some(other) and not is_leap(reading, other))
    if has_neighbor { kept.push(reading) }
  }

  kept
}

// A reading has no vote where the rat only ever went one way, since it had no other to choose.
fn usual_heading(readings: [Reading], maps: Maps) -> Heading? {
  proved require readings.size <= hour

  votes = readings.sum(reading => {
    heading = heading_of(reading.best)
    way_back = heading.opposite().spot(bin_of(reading.best))
    if maps.is_visited(way_back) { reading.firings * heading.sign } else { 0 }
  })

  if votes == 0 { return none }
  if votes > 0 { :east } else { :west }
}

type Line {
  mean_time: F64,
  mean_place: F64,
  slope: F64,
  correlation: F64,
  westmost: Place,
  eastmost: Place,
} where westmost <= eastmost

// Fits place to time by least squares. There's no line if the place never changes.
fn fit_line(readings: [Reading]) -> Line? {
  proved require readings.size <= hour

  mean_time = mean(readings, reading => F64(reading.span.middle()))
  mean_place = mean(readings, reading => F64(reading.place()))
  time_spread = mean(readings, reading => (F64(reading.span.middle()) - mean_time).powi(2))
  place_spread = mean(readings, reading => (F64(reading.place()) - mean_place).powi(2))
  if time_spread == 0.0 or place_spread == 0.0 { return none }

  covariance = mean(readings, reading => {
    (F64(reading.span.middle()) - mean_time) * (F64(reading.place()) - mean_place)
  })

  correlation = covariance / (time_spread * place_spread).sqrt()
  places = readings.map(reading => reading.place())
  (westmost, eastmost) = (try places.min(), try places.max())
  Line { mean_time, mean_place, slope: covariance / time_spread, correlation, westmost, eastmost }
}

// Each reading counts once for each of its firings.
fn mean(readings: [Reading], value: fn(Reading) -> F64) -> F64 {
  proved require readings.size <= hour

  total = readings.sum(reading => F64(reading.firings) * value(reading))
  total / F64(readings.sum(reading => reading.firings))
}

// The line may overshoot, so this keeps to the stretch of track that was read.
fn Line.place_at(self, time: Int) -> Place {
  place = @mean_place + @slope * (F64(time) - @mean_time)
  place.round().to_int_clamped(@westmost, @eastmost)
}
