import ../invent/session { invent_session }
import ./runs { find_runs }
import ./samples { route_through, run_of, small_recording, small_runs }
import ./train { Train }

test "a steady cell has no favorite, though it fires most where the rat lingers" {
  expect find_favorite(Maps(small_recording(), small_runs()), 0) is none
}

test "with no runs there are no favorites" {
  expect find_favorite(Maps(small_recording(), []), each(0..3)) is none
}

test "the favorites that are found are those that were invented" {
  session = invent_session(each(1..=12))
  maps = Maps(session.recording, find_runs(session.recording.route))
  for number, cell in session.cells {
    favorite = find_favorite(maps, number)
    expect (favorite is none) == (cell.field is none)
    if cell.field is some(field) and favorite is some(found) {
      expect (F64(track.middle_of(found.bin())) - field.center).abs() < field.width
      expect found.direction == match field.headings {
        [:east] => Direction.east
        [:west] => Direction.west
        else => Direction.both
      }
    }
  }
}

test "a cell whose place hasn't been reached gets no favorite from its stray firings" {
  session = invent_session(each(1..=3))
  runs = find_runs(session.recording.route)

  // "Before the gate opened" takes the runs that were over by then. One more may be under way.
  over = runs.count(run => run.span.to <= track.gate_opens)
  begun = runs.count(run => run.span.from < track.gate_opens)
  maps = Maps(session.recording, runs[..each(over, begun)])
  for number, cell in session.cells {
    if cell.field is some(field) and field.center > 2400.0 {
      expect find_favorite(maps, number) is none
    }
  }
}

test "of places that tie for favorite, an eastward one wins, and then the westmost" {
  // The rat goes west through bins 29 to 0, and back east. In bins that the cell likes, it fires
  // five times, which ties each of those with its neighbors.
  bins = List.filled_by(60, i => if i < 30 { 29 - i } else { i - 30 })
  route = route_through(bins.map(bin => (bin, 200)))
  runs = [run_of(0, 6000, :west), run_of(6000, 12_000, :east)]
  cells = [[4, 24], [4, 24, 45, 55]].map(likes => {
    Train(likes.flat_map(i => List.filled_by(5, n => 200 * i + n)))
  })

  maps = Maps(Recording { route, cells }, runs)
  expect find_favorite(maps, 0)?.spot == Heading.west.spot(4)
  expect find_favorite(maps, 1)?.spot == Heading.east.spot(14)
}

test "smoothing changes no favorite, however few the runs" {
  recording = invent_session(1).recording
  runs = find_runs(recording.route)[..each(1, 2, 206)]
  (plain, smoothed) = (Maps(recording, runs), Maps(recording, runs, is_smoothed: true))
  for cell in 0..40 {
    expect find_favorite(smoothed, cell) == find_favorite(plain, cell)
  }
}
