import test_tabs { BoundingBox, BrowserTab, css }
import ../browsing { east_end, ends_of, lines_of, move_stretch, numbers, open_page, settle }

with test_tabs

// How far along the chart a point of the screen is, in centimeters.
fn place_at(chart: BoundingBox, x: F64) -> Int {
  (300.0 * (x - chart.x) / chart.width).round().to_int_clamped()
}

// The bins that have a shape of this class. Those with no "known" are hatched.
pub fn bins_with(tab: BrowserTab, class: Str) -> List<Int> {
  shapes = css(".along-track svg .{class}")
  if tab.count(shapes) == 0 { return [] }
  (chart, boxes) = (tab.bounding_box(css(".along-track svg")), tab.bounding_boxes(shapes))
  boxes.map(box => place_at(chart, box.x + box.width / 2.0) / 5).sorted()
}

pub fn marked_stretch(tab: BrowserTab) -> (Int, Int) {
  (chart, box) = (tab.bounding_box(css(".along-track svg")), tab.bounding_box(css(".stretch")))
  (place_at(chart, box.x), place_at(chart, box.x + box.width))
}

test "the chart is hatched just where the rat never runs, and the lines follow the stretch" {
  set_time_limit(120s)
  tab = open_page()
  expect ends_of(tab) == ["100", "200"] and marked_stretch(tab) == (100, 200)
  expect lines_of(tab)
    == ["In the stretch: 3 cm average miss, 100% read", "Elsewhere: 4 cm average miss, 100% read"]
  expect bins_with(tab, "known") == numbers(3, 56) and bins_with(tab, "bar") == numbers(3, 56)
  expect bins_with(tab, "unread").is_empty()

  move_stretch(tab, 0, 10)
  settle()
  expect lines_of(tab)[0] == "In the stretch: no running" and marked_stretch(tab) == (0, 10)
  expect tab.is_visible("Listening to 40 cells") and tab.is_disabled("Ignore its cells")
}

test "places and runs where nothing is read have the mark that the key names" {
  set_time_limit(120s)
  tab = open_page()
  tab.type("Cells to listen to", "1")
  settle()
  expect lines_of(tab) == ["In the stretch: nothing read", "Elsewhere: nothing read"]
  expect bins_with(tab, "unread") == numbers(3, 56) and bins_with(tab, "known") == numbers(3, 56)
  expect bins_with(tab, "bar").is_empty()
  expect tab.texts(css(".along-track .keys > span"))
    == ["the stretch", "no running", "nothing read"]
}

test "a stretch whose ends meet is empty" {
  set_time_limit(120s)
  tab = open_page()
  tab.type(east_end, "100")
  expect tab.is_visible("Stretch from 100 to 100 cm") and tab.is_disabled("Ignore its cells")
  expect lines_of(tab) == ["In the stretch: no running", "Elsewhere: 3 cm average miss, 100% read"]
}
