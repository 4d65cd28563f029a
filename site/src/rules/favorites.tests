import ../invent/session { invent_session }
import ./runs { find_runs }
import ./samples { small_recording, small_runs }

test "a steady cell has no favorite, though it fires most where the rat lingers" {
  expect find_favorite(Maps(small_recording(), small_runs()), 0) is none
}

test "with no runs there are no favorites" {
  expect find_favorite(Maps(small_recording(), []), each(0..3)) is none
}

test "the favorites that are found are those that were invented" {
  session = invent_session(each(1..=12))
  maps = Maps(session.recording, find_runs(session.recording.route))
  for number, cell in session.cells {
    favorite = find_favorite(maps, number)
    expect (favorite is none) == (cell.field is none)
    if cell.field is some(field) and favorite is some(found) {
      expect (F64(track.middle_of(found.bin())) - field.center).abs() < field.width
      expect found.direction == match field.headings {
        [:east] => Direction.east
        [:west] => Direction.west
        else => Direction.both
      }
    }
  }
}

test "a cell whose place hasn't been reached gets no favorite from its stray firings" {
  session = invent_session(each(1..=3))
  early = find_runs(session.recording.route).filter(run => run.span.from < track.gate_opens)
  maps = Maps(session.recording, early)
  for number, cell in session.cells {
    if cell.field is some(field) and field.center > 2400.0 {
      expect find_favorite(maps, number) is none
    }
  }
}
