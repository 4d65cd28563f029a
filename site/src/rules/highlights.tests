import ../invent/session { invent_session }
import ./study { Choices }

test "each rat has a full lap, a long sweep and a cell in the middle to show" {
  recording = invent_session(each(1..=8)).recording
  study = Study(recording, Choices {})
  lap = clear_lap(study, recording.route) else panic("there's a lap")
  expect recording.route.at(lap.out.to) > 2700 and recording.route.at(lap.back.to) < 300

  sweep = clear_sweep(study, lap.out.from) else panic("there's a sweep")
  expect (sweep.to - sweep.from).abs() > 2000 and 250 <= sweep.span.length() <= 520

  cell = middle_cell(study) else panic("there's a cell")
  expect study.favorites[cell] is some(favorite) and 28 <= favorite.bin() <= 40
}
