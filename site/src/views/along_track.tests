import test_tabs { BoundingBox, BrowserTab, TestColor, css, role }
import ../browsing {
  east_end, ends_of, heard_box, lines_of, map_pixel, middle_cells, move_stretch, numbers, open_page,
  score, settle, unticked, warns, west_end,
}
import ../rules/track { Heading }
import ../screen/lanes { Order }

with test_tabs

// How far along the chart a point of the screen is, in centimeters.
fn place_at(chart: BoundingBox, x: F64) -> Int {
  (300.0 * (x - chart.x) / chart.width).round().to_int_clamped()
}

// The bins that have a shape of this class. Those with no "known" are hatched.
fn bins_with(tab: BrowserTab, class: Str) -> List<Int> {
  shapes = css(".along-track svg .{class}")
  if tab.count(shapes) == 0 { return [] }
  (chart, boxes) = (tab.bounding_box(css(".along-track svg")), tab.bounding_boxes(shapes))
  boxes.map(box => place_at(chart, box.x + box.width / 2.0) / 5).sorted()
}

fn marked_stretch(tab: BrowserTab) -> (Int, Int) {
  (chart, box) = (tab.bounding_box(css(".along-track svg")), tab.bounding_box(css(".stretch")))
  (place_at(chart, box.x), place_at(chart, box.x + box.width))
}

test "the chart is hatched just where the rat never runs, and the lines follow the stretch" {
  set_time_limit(120s)
  tab = open_page()
  expect ends_of(tab) == ["100", "200"] and marked_stretch(tab) == (100, 200)
  expect lines_of(tab)
    == ["In the stretch: 3 cm average miss, 100% read", "Elsewhere: 4 cm average miss, 100% read"]
  expect bins_with(tab, "known") == numbers(3, 56) and bins_with(tab, "bar") == numbers(3, 56)
  expect bins_with(tab, "unread").is_empty()

  move_stretch(tab, 0, 10)
  settle()
  expect lines_of(tab)[0] == "In the stretch: no running" and marked_stretch(tab) == (0, 10)
  expect tab.is_visible("Listening to 40 cells") and tab.is_disabled("Ignore its cells")
}

test "places and runs where nothing is read have the mark that the key names" {
  set_time_limit(120s)
  tab = open_page()
  tab.type("Cells to listen to", "1")
  settle()
  expect lines_of(tab) == ["In the stretch: nothing read", "Elsewhere: nothing read"]
  expect bins_with(tab, "unread") == numbers(3, 56) and bins_with(tab, "known") == numbers(3, 56)
  expect bins_with(tab, "bar").is_empty()
  expect tab.texts(css(".along-track .keys > span"))
    == ["the stretch", "no running", "nothing read"]
}

// The pixels of every lane's maps at 120 to 125 cm, where the ignored cells fire.
fn map_colors(tab: BrowserTab) -> List<TestColor> {
  Heading.all.flat_map(heading => List.filled_by(40, lane => map_pixel(tab, heading, lane, 24)))
}

test "with a stretch's cells ignored, the reading fails just there, and the maps stay" {
  set_time_limit(300s)
  tab = open_page()
  maps = map_colors(tab)
  tab.click("Ignore its cells")
  settle()
  expect unticked(tab) == middle_cells and tab.is_visible("Listening to 27 cells")
  expect tab.is_disabled("Ignore its cells") and warns(tab) and map_colors(tab) == maps
  expect score(tab) == ["15 cm", "99%", "141"]
  expect lines_of(tab)
    == ["In the stretch: 26 cm average miss, 99% read", "Elsewhere: 4 cm average miss, 100% read"]
  expect tab.texts(css(".along-track figcaption span"))
    == ["Average miss along the track", "0 to 41 cm"]
  expect tab.attribute(css(".along-track .bar[height='100']"), "x") == "24"

  for order in Order.all {
    tab.click(order.label)
    settle()
    expect tab.count(css(".lane-mark")) == 13
    expect middle_cells.all(number => tab.is_visible(role(:img, "Cell {number} is ignored")))
  }
}

test "quick presses add to the stretch's cells, and the cells' slider starts again from the first" {
  set_time_limit(300s)
  tab = open_page()
  tab.click("Ignore its cells")
  for number in [2, 5, 31, 38] { tab.click(heard_box(number)) }
  settle()
  expect tab.value("Cells to listen to") == "23" and score(tab) == ["17 cm", "78%", "140"]
  expect lines_of(tab)
    == ["In the stretch: 42 cm average miss, 54% read", "Elsewhere: 4 cm average miss, 100% read"]

  tab.type("Cells to listen to", "8")
  settle()
  expect unticked(tab) == numbers(9, 40) and score(tab) == ["41 cm", "96%", "4"]
}

test "cells stay ignored as the maps change, and runs that aren't in the maps have bars" {
  set_time_limit(300s)
  tab = open_page()
  tab.click("Ignore its cells")
  tab.type("Last run", "58")
  settle()
  expect unticked(tab) == middle_cells and score(tab) == ["28 cm", "99%", "108"]

  // These maps put three more favorites in the stretch.
  tab.click("Ignore its cells")
  expect unticked(tab) == (middle_cells + [6, 29, 30]).sorted()

  tab.click("Before the gate opened")
  move_stretch(tab, 210, 300)
  settle()
  expect unticked(tab).is_empty() and bins_with(tab, "bar") == numbers(3, 56)
  expect lines_of(tab)
    == ["In the stretch: 171 cm average miss, 100% read", "Elsewhere: 4 cm average miss, 100% read"]
}

test "the whole track leaves the cells with no favorite, and without those nothing is read" {
  set_time_limit(300s)
  tab = open_page()
  placeless = [2, 5, 31, 38]
  move_stretch(tab, 0, 300)
  tab.click("Ignore its cells")
  settle()
  expect unticked(tab) == numbers(1, 40).filter(number => not placeless.has(number))
  expect score(tab) == ["98 cm", "99%", "0"] and lines_of(tab)[1] == "Elsewhere: no running"

  for number in placeless { tab.click(heard_box(number)) }
  settle()
  expect tab.is_visible("Listening to 0 cells") and tab.has_text(css(".trial"), "at least two")
  expect score(tab) == ["none", "0%", "0"] and lines_of(tab)[0] == "In the stretch: nothing read"
  expect bins_with(tab, "unread") == numbers(3, 56) and tab.count(css(".misses .unread")) == 206
}

test "it all works by keyboard, on a phone's screen" {
  set_time_limit(300s)
  tab = open_page()
  tab.resize(390, 800)
  tab.press_in(west_end, "right")
  for key in ["tab", "left", "left"] { tab.press(key) }
  expect ends_of(tab) == ["105", "190"] and marked_stretch(tab) == (105, 190)

  for key in ["tab", "enter"] { tab.press(key) }
  settle()
  expect tab.is_disabled("Ignore its cells") and unticked(tab).has(7)

  // The keys go on working once the button has disabled itself.
  tab.press("i")
  expect not unticked(tab).has(7)
  tab.press_in("Ignore", "space")
  expect unticked(tab).has(7)

  count = 40 - unticked(tab).size
  tab.press_in("Cells to listen to", "left")
  settle()
  expect unticked(tab) == numbers(count, 40) and not tab.overflows_horizontally(css("html"))
  for target in ["Ignore", "Ignore its cells", heard_box(1), css(".along-track svg")] {
    box = tab.bounding_box(target)
    expect box.x >= 0.0 and box.x + box.width <= 390.0
  }
}

test "a stretch whose ends meet is empty" {
  set_time_limit(120s)
  tab = open_page()
  tab.type(east_end, "100")
  expect tab.is_visible("Stretch from 100 to 100 cm") and tab.is_disabled("Ignore its cells")
  expect lines_of(tab) == ["In the stretch: no running", "Elsewhere: 3 cm average miss, 100% read"]
}
