import test_tabs { BrowserTab, css }
import ../browsing { count_shown, first_session, is_color, open_page, screen_of, settle }
import ../rules/choices { Choices }
import ../rules/study { Study }
import ../rules/train { Train }
import ../screen/lanes { Order, arrange }

with test_tabs

test "in each order, a cell's firings are in its own lane, at their times, and gaps are empty" {
  set_time_limit(120s)
  recording = first_session().recording
  favorites = Study(recording, Choices {}).favorites
  tab = open_page()
  screen = screen_of(tab)
  lane_height = tab.bounding_box(css(".raster")).height / 40.0
  for order in Order.all {
    tab.click(order.label)
    settle()
    for lane, cell in arrange(favorites, order) {
      times = recording.cells[cell].during(screen.span)
      if lane % 4 != 1 or times.is_empty() { continue }

      y = (F64(lane) + 0.5) * lane_height
      x = screen.x(F64(times[0]) + 0.5)
      expect is_color(tab.color_at(css(".raster"), x, y), color_of_cell(favorites[cell]))
      if x > 4.0 { expect tab.color_at(css(".raster"), x - 4.0, y).a == 0 }
    }
  }
}

// How opaque the cell's first firing on the screen is, with the lanes as recorded.
pub fn strength_of(tab: BrowserTab, train: Train, cell: Int) -> Int {
  screen = screen_of(tab)
  y = (F64(cell) + 0.5) * tab.bounding_box(css(".raster")).height / 40.0
  tab.color_at(css(".raster"), screen.x(F64(train.during(screen.span)[0]) + 0.5), y).a
}

test "with the browser zoomed far out, every lane whose cell fired has ticks" {
  set_time_limit(120s)
  cells = first_session().recording.cells
  tab = open_page()
  tab.click("As recorded")
  settle()

  // Zooming a window of 1200 by 600 out makes it this many times as large, with fewer pixels to
  // each.
  times = each(3, 4)
  tab.resize(1200 * times, 600 * times, pixel_ratio: 1.0 / F64(times))
  settle()
  span = screen_of(tab).span
  for cell, train in cells {
    if train.count(span) > 0 { expect strength_of(tab, train, cell) > 0 }
  }

  expect count_shown(tab) == "573"
}
