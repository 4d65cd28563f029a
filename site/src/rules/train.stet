import ./span { Span, Time, hour }

// A recording has no more cells than this, and none fires more often than once a millisecond
// through the hour. That's why no count can overflow.
pub const most_cells = 40
pub const most_firings = hour

// The times at which something happened, in order. Mostly that's one cell's firings.
pub type Train { pub readonly times: List<Time> }
  claim @times.size <= most_firings
  claim every later in 0..@times.size {
    every earlier in 0..later { @times[earlier] <= @times[later] }
  }

pub fn Train.new(times: [Time]) -> Train {
  proved require times.size <= most_firings
  claim is_permutation(result.times, times)

  Train { times: times.sorted() }
}

// The times that lie in the span.
pub fn Train.during(self, span: Span) -> [Time] {
  claim result == @times.filter(time => span.from <= time < span.to)

  @times[@count_before(span.from)..@count_before(span.to)]
}

// This takes two binary searches, so counting an hour is as quick as counting a second.
pub fn Train.count(self, span: Span) -> Size {
  claim result == @times.count(time => span.from <= time < span.to)

  @during(span).size
}

fn Train.count_before(self, end: Time) -> Size { @times.partition_point(time => time < end) }

// How many times all the cells fired in the span.
pub fn count_firings(cells: [Train], span: Span) -> Int {
  proved require cells.size <= most_cells
  claim result == cells.sum(cell => cell.times.count(time => span.from <= time < span.to))

  cells.sum(cell => cell.count(span))
}

// No firing is lost or counted twice where two spans meet.
pub proof fn counts_add_up(train: Train, early: Span, late: Span) {
  require early.to == late.from

  claim train.count(early) + train.count(late)
    == train.count(Span { from: early.from, to: late.to })
}
