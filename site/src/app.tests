import test_tabs { css, open_tab }
import ./browsing { open_page, settle }

with test_tabs

test "the page says that it's working, and then shows the lanes" {
  set_time_limit(120s)
  tab = open_tab("/")
  expect tab.is_visible("The rat is running its hour…")
  settle()
  expect tab.is_visible(css(".raster")) and not tab.is_visible("The rat is running its hour…")
}

test "the page fits a phone, a tablet and a laptop" {
  set_time_limit(120s)
  tab = open_page()
  for width in [360, 830, 1280] {
    tab.resize(width, 800)
    settle()
    expect not tab.overflows_horizontally(css("html"))
    expect tab.bounding_box(css(".plots")).width > 250.0
  }

  // Beside the plots, each map is level with its lane.
  (lanes, sheet) = (tab.bounding_box(css(".lanes")), tab.bounding_boxes(css(".sheet"))[0])
  expect (lanes.y, lanes.height) == (sheet.y, sheet.height)
}

test "no run of random presses makes the page panic" {
  set_time_limit(300s)
  open_page().run_random_steps(40)
}
