import test_tabs { css }
import ../browsing { click_time, first_session, now_of, open_page, shown }
import ../rules/choices { Choices }
import ../rules/study { Study }

with test_tabs

test "a click in a run gives the true place, the place that's read, and whose maps were used" {
  set_time_limit(120s)
  recording = first_session().recording
  study = Study(recording, Choices {})
  tab = open_page()
  view = shown(tab)
  i = study.runs.find_last_where(run => view.holds(run.span)) else panic("there's a run")
  click_time(tab, study.runs[i].span.middle())

  now = now_of(tab)
  expect (now - study.runs[i].span.middle()).abs() < 60
  reading = study.readings.first_where(reading => reading.span.has(now)) else panic("it's read")
  true_place = recording.route.places[now / 20]
  expect tab.texts(css(".readout dd")) == [true_place, reading.place()].map(words.centimeters)
  expect tab.texts(css(".readout span")) == ["Run {i + 1}, westward"]
  expect tab.is_visible("Read with maps from {study.runs.size - 1} other runs.")

  // The scene is 900 wide, and both rats face west.
  drawn = [(".rat", true_place), (".ghost-rat", reading.place())]
  for (rat, place) in drawn {
    expect tab.attribute(css(rat), "transform")
      == "translate({900.0 * F64(place) / 3000.0} 50) scale(-1 1)"
  }

  tallest = tab.bounding_boxes(css(".glow rect")).max_by(box => box.height) else panic("it glows")
  scene = tab.bounding_box(css(".scene"))
  expect (tallest.x - scene.x).is_near(scene.width * F64(track.bin_of(reading.best)) / 60.0, 1.0)

  var lit = 0
  for cell, train in recording.cells {
    if study.favorites[cell] is not none and train.count(reading.span) > 0 { lit += 1 }
  }

  expect lit > 0 and tab.count(css(".lamp.lit")) == lit
}

test "a rest is read with the maps of every run" {
  set_time_limit(120s)
  study = Study(first_session().recording, Choices {})
  tab = open_page()
  view = shown(tab)
  rest = study.rests.last_where(rest => view.holds(rest)) else panic("there's a rest")
  click_time(tab, rest.from + 400)
  expect tab.texts(css(".readout span")) == ["Resting"]
  expect tab.is_visible("Read with maps from {study.runs.size} runs.")
}
