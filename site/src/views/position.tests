import test_tabs { BrowserTab, TestColor, css }
import ../browsing { Screen, first_session, is_color, open_page, screen_of }
import ../rules/choices { Choices }
import ../rules/study { Study }

with test_tabs

fn pixel(tab: BrowserTab, screen: Screen, time: Int, place: Int) -> TestColor {
  height = tab.bounding_box(css(".position")).height
  tab.color_at(css(".position"), screen.x(F64(time)), height * (1.0 - F64(place) / 3000.0))
}

test "the white line is the true place, and the color is the place that's read" {
  set_time_limit(120s)
  recording = first_session().recording
  study = Study(recording, Choices {})
  tab = open_page()
  screen = screen_of(tab)

  rest = study.rests.first_where(rest => screen.span.holds(rest)) else panic("a rest is in view")
  line = pixel(tab, screen, rest.from + 200, recording.route.at(rest.from + 200))
  expect min(line.r, min(line.g, line.b)) > 170 and line.a > 100

  // Where the two are far apart, as in a sweep, the line isn't in the way.
  apart = study.readings.filter(reading => {
    screen.span.holds(reading.span)
      and reading.certainty() > 0.2
      and (reading.place() - recording.route.at(reading.span.from)).abs() > 400
  })

  height = tab.bounding_box(css(".position")).height
  for reading in [apart[0], apart[apart.size - 1]] {
    left_edge = screen.x(F64(reading.span.from)).round()
    glow = tab.color_at(css(".position"), left_edge, height * (1.0 - F64(reading.place()) / 3000.0))
    expect is_color(glow, color_of_bin(bin_of(reading.best)))
  }

  // The rat never gets to the very end of the track.
  expect pixel(tab, screen, rest.middle(), 40).a == 0
}
