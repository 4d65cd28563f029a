import random

const rest = Span { from: 1000, to: 2000 }

// Each cell fires once, `gap` after the one before.
fn in_turn(cell_count: Size, start: Time, gap: Time) -> List<Train> {
  List.filled_by(cell_count, cell => Train([start + cell * gap]))
}

fn bursts_of(cells: [Train]) -> List<Span> {
  divide_rest(cells, rest).filter(period => period.is_burst).map(period => period.span)
}

test "a burst runs from its first firing to its last, with quiet on each side" {
  expect divide_rest(in_turn(8, 1200, 40), rest) == [
    Period { span: Span { from: 1000, to: 1200 }, is_burst: false },
    Period { span: Span { from: 1200, to: 1481 }, is_burst: true },
    Period { span: Span { from: 1481, to: 2000 }, is_burst: false },
  ]
}

test "too few cells, long silences and one busy cell don't make a burst" {
  expect bursts_of(in_turn(7, 1200, 5)).is_empty()
  expect bursts_of(in_turn(20, 1200, 41)).is_empty()
  expect bursts_of([Train(List.filled_by(50, i => 1200 + 3 * i))]).is_empty()
}

test "a burst is cut off where the rest ends" {
  expect bursts_of(in_turn(30, 1900, 10)) == [Span { from: 1900, to: 1991 }]
}

test "the periods fill the rest, with no gap or overlap" (cells: List<List<u8>>) {
  trains = cells.map(times => Train(times.map(time => 950 + Int(time))))
  var reached = rest.from
  for period in divide_rest(trains, rest) {
    expect period.span.from == reached
    reached = period.span.to
  }

  expect reached == rest.to
}

// Goes through the rest a millisecond at a time, and closes a group after 40 ms of silence.
fn bursts_by_hand(cells: [Train]) -> List<Span> {
  var groups = List<Span>()
  for time in rest.from..rest.to {
    if not cells.any(cell => cell.times.has(time)) { continue }
    if edit groups.last() is some(group) and time - (group.to - 1) <= 40 {
      group.to = time + 1
    } else {
      groups.push(Span { from: time, to: time + 1 })
    }
  }

  groups.filter(group => cells.count(cell => cell.times.any(time => group.has(time))) >= 8)
}

test "the bursts are those that are found by hand" (seed: u16) {
  // At this rate, silences of about 40 ms and groups of about eight cells are both common.
  var rng = random.new(seed)
  cells = List.filled_by(12, _ => Train(List.filled_by(4, _ => 950 + rng.below(1100))))
  expect bursts_of(cells) == bursts_by_hand(cells)
}
