// The two cursors. They're kept as whole milliseconds and know nothing of the viewport, so no zoom
// can change what lies between them.
import ../rules/span { Span, Time, hour }
import ../rules/train { count_firings }
import ./lab
import ./placement { Placement, at_start }

pub table Cursor | label: Str {
  first          | "First cursor"
  second         | "Second cursor"
}

var placement = at_start

pub live between = @placement.span

pub live firings = count_between()

fn count_between() -> Int {
  spec span = old @placement.span
  claim result == lab.cells.sum(cell => cell.times.count(time => span.from <= time < span.to))

  count_firings(lab.cells, @between)
}

// Only this may make a Placement, so a claim about who calls it covers every move.
pub fn place(span: Span) {
  claim @between == span

  @placement = Placement(span)
}

pub fn time_of(cursor: Cursor) -> Time {
  if cursor == :first { @between.from } else { @between.to }
}

// A cursor that's sent past the other pushes it along.
pub fn move(cursor: Cursor, to: Int) {
  claim if 0 <= to <= hour { time_of(cursor) == to }

  time = to.clamp(0, hour)
  place(match cursor {
    :first => Span { from: time, to: max(time, @between.to) }
    :second => Span { from: min(time, @between.from), to: time }
  })
}
