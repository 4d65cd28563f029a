import ../invent/session { invent_session }
import ../rules/choices { Choices }

test "each rat has a full lap, a long sweep and a cell in the middle to show" {
  recording = invent_session(each(1..=8)).recording
  study = Study(recording, Choices {})
  lap = clear_lap(study, recording.route) else panic("there's a lap")
  expect recording.route.at(lap.out.to) > 2700 and recording.route.at(lap.back.to) < 300

  sweep = clear_sweep(study, lap.out.from) else panic("there's a sweep")
  expect (sweep.to - sweep.from).abs() > 2000 and 250 <= sweep.span.length() <= 520

  cell = middle_cell(study) else panic("there's a cell")
  expect study.favorites[cell] is some(favorite) and 28 <= favorite.bin() <= 40
}

// Rat 152 sets off for the east end just as the gate opens.
test "maps from the runs before the gate opened are blank beyond it" {
  recording = invent_session(each(1, 152)).recording
  study = Study(recording, Choices { last_run: runs_before_gate(Study(recording, Choices {})) })
  expect study.maps.runs.size > 40
  expect study.maps.visited_spots().all(spot => track.middle_of(track.bin_of(spot)) < 2100)
}
