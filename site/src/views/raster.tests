import test_tabs { css }
import ../browsing { first_session, is_color, open_page, screen_of, settle }
import ../rules/lanes { Order, arrange }
import ../rules/study { Choices, Study }

with test_tabs

test "in each order, a cell's firings are in its own lane, at their times, and gaps are empty" {
  set_time_limit(120s)
  recording = first_session().recording
  favorites = Study(recording, Choices {}).favorites
  tab = open_page()
  screen = screen_of(tab)
  lane_height = tab.bounding_box(css(".raster")).height / 40.0
  for order in Order.all {
    tab.click(order.label)
    settle()
    for lane, cell in arrange(favorites, order) {
      times = recording.cells[cell].during(screen.span)
      if lane % 4 != 1 or times.is_empty() { continue }

      y = (F64(lane) + 0.5) * lane_height
      x = screen.x(F64(times[0]) + 0.5)
      expect is_color(tab.color_at(css(".raster"), x, y), color_of_cell(favorites[cell]))
      if x > 4.0 { expect tab.color_at(css(".raster"), x - 4.0, y).a == 0 }
    }
  }
}
