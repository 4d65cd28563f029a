// The labels along the time axis.
must not panic

import ../rules/span { Time }
import ./viewport { Viewport }
import ./words

const steps = [
  10, 20, 50, 100, 200, 500, 1000, 2000, 5000, 10_000, 15_000, 30_000,
  60_000, 120_000, 300_000, 600_000,
]

const most_gaps = 8.0

pub data Tick { key time: Time, label: Text }

pub fn ticks(viewport: Viewport) -> List<Tick> {
  step = steps.first_where(step => F64(step) * most_gaps >= viewport.length)
    else panic("the longest step suits the whole hour")
  places = if step < 100 { 2 } else if step < 1000 { 1 } else { 0 }
  span = viewport.span()

  var found = List<Tick>()
  for time in span.from.ceil_div(step) * step..=span.to by step {
    if viewport.shows(F64(time)) {
      found.push(Tick { time, label: words.clock(time, places: places) })
    }
  }

  found
}
