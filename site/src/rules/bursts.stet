// Finds the moments in a rest when many cells fire together.
import ./span { Span, Time }
import ./train { Train }

// A burst has no silence longer than this many milliseconds, and at least this many cells take
// part.
const longest_silence = 40
const fewest_cells = 8

// Part of a rest, which is either a burst or quiet.
pub data Period { span: Span, is_burst: Bool }

// Cuts a rest into bursts and the quiet periods round them.
pub fn divide_rest(cells: [Train], rest: Span) -> List<Period> {
  claim rest.is_filled_by(result.map(period => period.span))
  claim every period in result {
    if period.is_burst { cells.count(cell => cell.count(period.span) > 0) >= 8 }
  }

  var periods = List<Period>(), quiet_from = rest.from
  for flurry in flurries(cells, rest) {
    invariant rest.from <= quiet_from
    invariant Span { from: rest.from, to: quiet_from }.is_filled_by(periods.map(done => done.span))

    if cells.count(cell => cell.count(flurry) > 0) < fewest_cells { continue }
    periods.push(Period { span: Span { from: quiet_from, to: flurry.from }, is_burst: false })
    periods.push(Period { span: flurry, is_burst: true })
    quiet_from = flurry.to
  }

  periods.push(Period { span: Span { from: quiet_from, to: rest.to }, is_burst: false })
  periods
}

// The spans in which enough firings follow one another with no long silence.
fn flurries(cells: [Train], rest: Span) -> List<Span> {
  claim every flurry in result { rest.holds(flurry) }
  claim every i in 1..result.size { result[i - 1].to <= result[i].from }

  times = all_firings(cells, rest)
  var found = List<Span>(), first = 0
  for last, time in times {
    if times.get(last + 1) is some(next) and next - time <= longest_silence { continue }
    if last + 1 - first >= fewest_cells { found.push(Span { from: times[first], to: time + 1 }) }
    first = last + 1
  }

  found
}

fn all_firings(cells: [Train], rest: Span) -> List<Time> {
  claim every time in result { rest.has(time) }

  var times = List<Time>()
  for cell in cells { times.extend(cell.during(rest)) }

  times.sorted()
}
