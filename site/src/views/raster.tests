import test_tabs { BrowserTab, css }
import ../browsing { count_shown, first_session, heard_box, is_color, open_page, screen_of, settle }
import ../rules/choices { Choices }
import ../rules/study { Study }
import ../rules/train { Train }
import ../screen/lanes { Order, arrange }

with test_tabs

test "in each order, a cell's firings are in its own lane, at their times, and gaps are empty" {
  set_time_limit(120s)
  recording = first_session().recording
  favorites = Study(recording, Choices {}).favorites
  tab = open_page()
  screen = screen_of(tab)
  lane_height = tab.bounding_box(css(".raster")).height / 40.0
  for order in Order.all {
    tab.click(order.label)
    settle()
    for lane, cell in arrange(favorites, order) {
      times = recording.cells[cell].during(screen.span)
      if lane % 4 != 1 or times.is_empty() { continue }

      y = (F64(lane) + 0.5) * lane_height
      x = screen.x(F64(times[0]) + 0.5)
      expect is_color(tab.color_at(css(".raster"), x, y), color_of_cell(favorites[cell]))
      if x > 4.0 { expect tab.color_at(css(".raster"), x - 4.0, y).a == 0 }
    }
  }
}

// How opaque the cell's first firing on the screen is, with the lanes as recorded.
fn strength_of(tab: BrowserTab, train: Train, cell: Int) -> Int {
  screen = screen_of(tab)
  y = (F64(cell) + 0.5) * tab.bounding_box(css(".raster")).height / 40.0
  tab.color_at(css(".raster"), screen.x(F64(train.during(screen.span)[0]) + 0.5), y).a
}

test "an ignored lane is dimmed, but never below one that's out of the spotlight" {
  set_time_limit(120s)
  cells = first_session().recording.cells
  tab = open_page()
  tab.click("As recorded")
  settle()
  usual = List.filled_by(3, i => strength_of(tab, cells[6 + i], 6 + i))
  tab.click("Spotlight")
  faintest = strength_of(tab, cells[7], 7)

  // Cell 7 is the chosen one.
  for number in [7, 8] { tab.click(heard_box(number)) }
  settle()
  expect strength_of(tab, cells[7], 7) == faintest and faintest > 0
  expect faintest < strength_of(tab, cells[6], 6) < usual[0] * 2 / 3

  tab.click("Spotlight")
  expect faintest < strength_of(tab, cells[7], 7) < usual[1] * 2 / 3
  expect strength_of(tab, cells[8], 8) == usual[2]
}

test "just the ignored lanes have a cross beside them, in every order and in the spotlight" {
  set_time_limit(120s)
  favorites = Study(first_session().recording, Choices {}).favorites
  tab = open_page()
  expect tab.count(css(".cross")) == 0
  for number in [2, 7, 40] { tab.click(heard_box(number)) }
  for order in Order.all {
    tab.click(order.label)
    settle()
    for _ in 0..2 {
      tab.click("Spotlight")
      lanes = tab.bounding_box(css(".lanes"))
      crosses = tab.bounding_boxes(css(".lane-mark .cross"))
      expect crosses.all(box => box.width > 0.0 and box.x + box.width <= lanes.x)
      marked = crosses.map(box => {
        lane = 40.0 * (box.y + box.height / 2.0 - lanes.y) / lanes.height
        Int(arrange(favorites, order)[lane.floor().to_int_clamped()]) + 1
      })

      expect marked == [2, 7, 40]
    }
  }

  expect tab.has_text(css(".legend"), "ignored cell")
}

test "with the browser zoomed far out, every lane whose cell fired has ticks" {
  set_time_limit(120s)
  cells = first_session().recording.cells
  tab = open_page()
  tab.click("As recorded")
  settle()

  // Zooming a window of 1200 by 600 out makes it this many times as large, with fewer pixels to
  // each.
  times = each(3, 4)
  tab.resize(1200 * times, 600 * times, pixel_ratio: 1.0 / F64(times))
  settle()
  span = screen_of(tab).span
  for cell, train in cells {
    if train.count(span) > 0 { expect strength_of(tab, train, cell) > 0 }
  }

  expect count_shown(tab) == "573"
}
