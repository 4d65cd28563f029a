// Every time is a whole number of milliseconds from the start of the recording, so that counting
// never depends on rounding.

pub const second = 1000
pub const minute = 60 * second
pub const hour = 60 * minute

pub type Time = Int where 0 <= it <= hour

// Part of the hour. It includes `from` and leaves out `to`, so two spans that meet share nothing.
pub data Span { from: Time, to: Time } where from <= to

pub const whole_hour = Span { from: 0, to: hour }

pub fn Span.length(self) -> Time { @to - @from }

pub fn Span.middle(self) -> Time { (@from + @to) / 2 }

pub fn Span.has(self, time: Int) -> Bool {
  claim result == (time >= @from and time <= @to - 1)

  @from <= time < @to
}

pub fn Span.overlaps(self, other: Span) -> Bool {
  claim every time: Time {
    if @has(time) and other.has(time) { result }
  }

  claim if result {
    @has(max(@from, other.from)) and other.has(max(@from, other.from))
  }

  max(@from, other.from) < min(@to, other.to)
}

pub fn Span.holds(self, inner: Span) -> Bool {
  claim if inner.from < inner.to { result == (@has(inner.from) and @has(inner.to - 1)) }

  @from <= inner.from and inner.to <= @to
}

// The parts follow one another from the span's start to its end, with no gap and no overlap.
pub spec fn Span.is_filled_by(self, parts: [Span]) -> Bool {
  if parts.is_empty() { return @from == @to }
  parts[0].from == @from
    and parts[parts.size - 1].to == @to
    and (every i in 1..parts.size { parts[i - 1].to == parts[i].from })
    and every part in parts { @from <= part.from and part.to <= @to }
}

// No moment of a span that's filled is lost, or is in two of its parts.
pub proof fn each_moment_is_in_one_part(whole: Span, parts: [Span], time: Int) {
  require whole.is_filled_by(parts)

  claim parts.count(part => part.from <= time < part.to)
    == if whole.from <= time < whole.to { 1 } else { 0 }

  if parts.size > 1 {
    last = parts[parts.size - 1]
    each_moment_is_in_one_part(
      Span { from: whole.from, to: last.from },
      parts[..parts.size - 1],
      time,
    )
  }
}

// Cuts the span into pieces of the given length. The last takes what's left over too, so that it's
// never a sliver.
pub fn Span.pieces(self, length: Time) -> List<Span> {
  require length > 0
  claim @is_filled_by(result)
  claim every piece in result { 0 < piece.to - piece.from < 2 * length }
  claim every i, piece in result { i == result.size - 1 or piece.to - piece.from == length }

  // Only a span that's too short to cut has a short piece.
  claim every piece in result { piece.to - piece.from >= length or piece == self }

  var pieces = List<Span>(), from = @from
  while from < @to {
    invariant @from <= from <= @to and Span { from: @from, to: from }.is_filled_by(pieces)

    to = if @to - from < 2 * length { @to } else { from + length }
    pieces.push(Span { from, to })
    from = to
  }

  pieces
}

// The span between two times, whichever comes first.
pub fn Span.between(a: Time, b: Time) -> Span { Span { from: min(a, b), to: max(a, b) } }
