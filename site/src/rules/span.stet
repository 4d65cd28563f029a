// Every time is a whole number of milliseconds from the start of the recording, so that counting
// never depends on rounding.

pub const second = 1000
pub const minute = 60 * second
pub const hour = 60 * minute

pub type Time = Int where 0 <= it <= hour

// A stretch of time, which includes `from` and leaves out `to`. So two spans that meet share
// nothing.
pub data Span { from: Time, to: Time } where from <= to

pub const whole_hour = Span { from: 0, to: hour }

pub fn Span.length(self) -> Time { @to - @from }

pub fn Span.middle(self) -> Time { (@from + @to) / 2 }

pub fn Span.has(self, time: Int) -> Bool { @from <= time < @to }

pub fn Span.overlaps(self, other: Span) -> Bool {
  claim every time: Time {
    if @has(time) and other.has(time) { result }
  }

  claim if result {
    @has(max(@from, other.from)) and other.has(max(@from, other.from))
  }

  max(@from, other.from) < min(@to, other.to)
}

pub fn Span.holds(self, inner: Span) -> Bool { @from <= inner.from and inner.to <= @to }

// Cuts the span into pieces of the given length. The last takes what's left over too, so that it's
// never a sliver.
pub fn Span.pieces(self, length: Time) -> List<Span> {
  require length > 0
  claim every piece in result { @holds(piece) }

  var pieces = List<Span>(), from = @from
  while from < @to {
    to = if @to - from < 2 * length { @to } else { from + length }
    pieces.push(Span { from, to })
    from = to
  }

  pieces
}

// The span between two times, whichever comes first.
pub fn Span.between(a: Time, b: Time) -> Span { Span { from: min(a, b), to: max(a, b) } }
