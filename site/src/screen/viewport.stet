// The part of the hour that's on the screen. Unlike the data, it can start between two
// milliseconds, so that slow drags are smooth at the deepest zoom.
import ../rules/span { Span, Time, hour }
import ../rules/train { Train }

pub const shortest_view = 100.0
pub const longest_view = F64(hour)

pub type Viewport { pub readonly from: F64, pub readonly length: F64 }
  claim shortest_view <= @length <= longest_view
  claim 0.0 <= @from <= longest_view - @length

// The nearest viewport that lies inside the hour.
pub fn Viewport.new(from: F64, length: F64) -> Viewport {
  fitted = fit(length, shortest_view, longest_view)
  Viewport { from: fit(from, 0.0, longest_view - fitted), length: fitted }
}

// Unlike `clamp`, this never gives NaN.
fn fit(number: F64, low: F64, high: F64) -> F64 {
  if number > high { high } else if number >= low { number } else { low }
}

pub fn Viewport.centered(middle: F64, length: F64) -> Viewport {
  Viewport(middle - fit(length, shortest_view, longest_view) / 2.0, length)
}

// Shows the span with some room on each side.
pub fn Viewport.around(span: Span) -> Viewport {
  Viewport.centered(F64(span.from + span.to) / 2.0, 1.5 * F64(span.length()))
}

pub fn Viewport.middle(self) -> F64 { @from + @length / 2.0 }

// A share is a position across the screen, from 0 at the left to 1 at the right.
pub fn Viewport.share_of(self, time: F64) -> F64 { (time - @from) / @length }

pub fn Viewport.time_at(self, share: F64) -> Time {
  (@from + share * @length).round().to_int_clamped(0, hour)
}

pub fn Viewport.shows(self, time: F64) -> Bool { @from <= time <= @from + @length }

// Every millisecond that's at least partly on the screen.
pub fn Viewport.span(self) -> Span {
  from = @from.floor().to_int_clamped(0, hour)
  Span { from, to: (@from + @length).ceil().to_int_clamped(from, hour) }
}

// Magnifies the picture, and keeps the time that's at `share` where it is.
pub fn Viewport.zoomed(self, scale: F64, share: F64) -> Viewport {
  length = fit(@length / scale, shortest_view, longest_view)
  Viewport(@from + share * (@length - length), length)
}

// Moves on by a share of the screen.
pub fn Viewport.panned(self, share: F64) -> Viewport { Viewport(@from + share * @length, @length) }

// The smallest viewport that shows both.
pub fn Viewport.joined(self, other: Viewport) -> Viewport {
  from = min(@from, other.from)
  Viewport(from, max(@from + @length, other.from + other.length) - from)
}

// Goes part of the way to `goal`. The scale changes at an even pace, about a point that stays
// still.
pub fn Viewport.toward(self, goal: Viewport, share: F64) -> Viewport {
  if share >= 1.0 { return goal }
  length = @length * (goal.length / @length).pow(share)
  growth = goal.length - @length
  moved = if growth.abs() < 1.0 { share } else { (length - @length) / growth }
  Viewport(@from + moved * (goal.from - @from), length)
}

// A firing is drawn in the middle of its millisecond, and a cursor between two milliseconds. So
// it's always plain which side of a cursor a firing is on.
pub fn Viewport.share_of_firing(self, time: Time) -> F64 { @share_of(F64(time) + 0.5) }

// A column of pixels in a lane, and how many firings fall in it.
pub data Mark { column: Int, firings: Int }

pub fn Viewport.marks(self, cell: Train, column_count: Int) -> List<Mark> {
  // Firings that share a column are added up, and none is skipped.
  claim result.sum(mark => mark.firings) == cell.count(@span())

  var marks = List<Mark>()
  for time in cell.during(@span()) {
    column = (@share_of_firing(time) * F64(column_count)).floor().to_int_clamped()
    if edit marks.last() is some(last) and last.column == column {
      last.firings += 1
    } else {
      marks.push(Mark { column, firings: 1 })
    }
  }

  marks
}
