import colors
import test_tabs { css }
import ../browsing { card_says, click_at, drag, first_session, is_color, map_pixel, open_page }
import ../rules/choices { Choices }
import ../rules/study { Study }
import ../screen/lanes { arrange }

with test_tabs

test "a map is brightest at its highest rate, dark where the cell is silent, and blank at the ends" {
  set_time_limit(120s)
  study = Study(first_session().recording, Choices {})
  tab = open_page()
  for lane, cell in arrange(study.favorites, :by_place) {
    if lane % 7 != 0 { continue }
    spots = study.maps.visited_spots()
    peak = spots.max_by(spot => study.maps.rate(cell, spot) else 0.0) else panic("the rat ran")
    quiet = spots.first_where(spot => study.maps.firings[cell][spot] == 0) else panic("it's choosy")
    bright = map_pixel(tab, track.heading_of(peak), lane, track.bin_of(peak))
    dark = map_pixel(tab, track.heading_of(quiet), lane, track.bin_of(quiet))
    expect is_color(bright, color_of_cell(study.favorites[cell]))
    expect is_color(dark, colors.rgb(7, 11, 21))
    expect map_pixel(tab, :east, lane, 0).a == 0 and map_pixel(tab, :west, lane, 59).a == 0
  }
}

test "a press on a lane or a map chooses its cell, and a drag doesn't" {
  set_time_limit(120s)
  lanes = arrange(Study(first_session().recording, Choices {}).favorites, :by_place)
  tab = open_page()
  lane_height = tab.bounding_box(css(".lanes")).height / 40.0
  click_at(tab, css(".lanes"), 300.0, 12.5 * lane_height)
  expect tab.texts(css(".cell h2")) == ["Cell {lanes[12] + 1}"]
  drag(tab, css(".lanes"), 300.0, 200.0, y: 30.5 * lane_height)
  expect tab.texts(css(".cell h2")) == ["Cell {lanes[12] + 1}"]

  click_at(tab, css(".sheet:last-child"), 20.0, 0.5 * lane_height)
  expect tab.texts(css(".cell h2")) == ["Cell {lanes[0] + 1}"]
  tab.click("Cell above")
  expect tab.texts(css(".cell h2")) == ["Cell {lanes[39] + 1}"]
  expect card_says(tab, "No favorite place")
}
