import test_tabs { css }
import ../browsing {
  count_shown, drag, first_session, open_page, screen_of, settle, shown, time_in,
}
import ../rules/runs { find_runs }

with test_tabs

const strip = css(".overview")

test "the overview goes to the moment that's pressed, where the band marks the right runs" {
  set_time_limit(120s)
  tab = open_page()
  width = tab.bounding_box(strip).width
  drag(tab, strip, 20.0, width / 2.0)
  screen = screen_of(tab)
  expect (screen.span.middle() - 1_800_000).abs() < 4000

  // The overview has a point for each second, and the east end is at its top.
  route = first_session().recording.route
  points = tab.attribute(css(".overview polyline"), "points") else ""
  expect points.words().list()[1800] == "1800,{3000 - route.places[90_000]}"
  frame = tab.bounding_box(css(".overview .frame"))
  expect (frame.x + frame.width / 2.0).is_near(tab.bounding_box(strip).x + width / 2.0, 1.0)

  left = tab.bounding_box(css(".plots")).x
  runs = find_runs(route)
  expect tab.count(css(".band .run")) == runs.count(run => run.span.overlaps(screen.span))
  number = runs.find_where(run => screen.span.holds(run.span)) else panic("a run is in view")
  run = runs[number]
  box = tab.bounding_box(css(".band .run", text: "run {number + 1} {run.heading.arrow}"))
  expect box.x.is_near(left + screen.x(F64(run.span.from)), 1.0)
  expect (box.x + box.width).is_near(left + screen.x(F64(run.span.to)), 1.0)
}

test "the right button moves nothing, and a drag past the end stops there and lets go" {
  set_time_limit(120s)
  tab = open_page()
  tab.right_click(strip)
  expect shown(tab).from == time_in("16:21.308")

  width = tab.bounding_box(strip).width
  tab.point_at(strip, width / 2.0, 10.0)
  tab.pointer_down()
  tab.point_at(strip, width + 100.0, 10.0)
  tab.pointer_up()
  expect tab.name_of(css(".time-axis")) == "Showing 59:25.776 to 60:00.000"

  for share in [0.9, 0.5, 0.1] { tab.point_at(strip, share * width, 10.0) }
  settle()
  expect tab.name_of(css(".time-axis")) == "Showing 59:25.776 to 60:00.000"
  expect count_shown(tab) == "573"
}
