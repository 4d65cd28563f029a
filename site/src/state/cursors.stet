// The two cursors. They're kept as whole milliseconds and know nothing of the viewport, so no zoom
// can change what lies between them.
import ../rules/span { Span, Time, hour }
import ../rules/train { count_firings }
import ./lab

pub table Cursor | label: Str {
  first          | "First cursor"
  second         | "Second cursor"
}

pub var between = Span { from: 0, to: 0 }

pub live firings = count_between()

fn count_between() -> Int {
  claim result
    == lab.cells.sum(cell => cell.times.count(time => @between.from <= time < @between.to))

  count_firings(lab.cells, @between)
}

// This is the only code that changes `between`, so a claim about who calls it covers every move.
pub fn place(span: Span) { @between = span }

pub fn time_of(cursor: Cursor) -> Time {
  if cursor == :first { @between.from } else { @between.to }
}

// A cursor that's sent past the other pushes it along.
pub fn move(cursor: Cursor, to: Int) {
  claim if 0 <= to <= hour { time_of(cursor) == to }

  time = to.clamp(0, hour)
  place(match cursor {
    :first => Span { from: time, to: max(time, @between.to) }
    :second => Span { from: min(time, @between.from), to: time }
  })
}
