import test_tabs { css }
import ../browsing { drag, open_page, screen_of, settle, shown }
import ../rules/span { whole_hour }

with test_tabs

fn is_near(a: Int, b: F64) -> Bool { (F64(a) - b).abs() <= 60.0 }

test "quick presses of a zoom button add up, and it stops at its limit" {
  set_time_limit(120s)
  tab = open_page()
  tab.click("Whole hour")
  tab.click("Zoom in")
  tab.click("Zoom in")
  settle()
  expect (shown(tab).length() - 400_000).abs() <= 1
  for _ in 0..8 { tab.click("Zoom in") }
  settle()
  expect shown(tab).length() <= 101 and tab.is_disabled("Zoom in")
  tab.click("Whole hour")
  settle()
  expect shown(tab) == whole_hour and tab.is_disabled("Zoom out")
  expect tab.texts(css(".time-axis span"))[1] == "10:00"
}

test "a drag carries time along, and a double click zooms in on its moment" {
  set_time_limit(120s)
  tab = open_page()
  before = screen_of(tab)
  drag(tab, css(".plots"), 500.0, 500.0 - before.width / 4.0, y: 100.0)
  (from, length) = (F64(before.span.from), F64(before.span.length()))
  expect is_near(shown(tab).from, from + length / 4.0)

  tab.point_at(css(".plots"), before.width / 2.0, 100.0)
  tab.double_click(css(".plots"))
  settle()
  expect is_near(shown(tab).length(), length / 5.0)
  expect is_near(shown(tab).middle(), from + length * 0.75)
}

test "the wheel pans when it turns sideways, and otherwise leaves the plots alone" {
  set_time_limit(120s)
  tab = open_page()
  before = shown(tab)
  tab.scroll_by(css(".plots"), 0.0, -100.0)
  expect shown(tab) == before
  width = screen_of(tab).width
  tab.scroll_by(css(".plots"), 100.0, 0.0)
  expect is_near(shown(tab).from - before.from, F64(before.length()) * 100.0 / width)
}

test "a pinch zooms, and an interrupted one doesn't stick" {
  set_time_limit(120s)
  tab = open_page()
  before = shown(tab)
  tab.finger_down(css(".plots"), 300.0, 100.0)
  tab.finger_down(css(".plots"), 400.0, 100.0, finger: 2)
  tab.finger_move(css(".plots"), 500.0, 100.0, finger: 2)
  tab.cancel_touch()
  after = shown(tab)
  expect is_near(after.length(), F64(before.length()) / 2.0)
  tab.point_at(css(".plots"), 100.0, 100.0)
  expect shown(tab) == after
}
