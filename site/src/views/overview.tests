import test_tabs { css }
import ../browsing { count_shown, open_page, settle, shown, time_in }

with test_tabs

const strip = css(".overview")

test "the right button moves nothing, and a drag past the end stops there and lets go" {
  set_time_limit(120s)
  tab = open_page()
  tab.right_click(strip)
  expect shown(tab).from == time_in("16:21.308")

  width = tab.bounding_box(strip).width
  tab.point_at(strip, width / 2.0, 10.0)
  tab.pointer_down()
  tab.point_at(strip, width + 100.0, 10.0)
  tab.pointer_up()
  expect tab.name_of(css(".time-axis")) == "Showing 59:25.776 to 60:00.000"

  for share in [0.9, 0.5, 0.1] { tab.point_at(strip, share * width, 10.0) }
  settle()
  expect tab.name_of(css(".time-axis")) == "Showing 59:25.776 to 60:00.000"
  expect count_shown(tab) == "573"
}
