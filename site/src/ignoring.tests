// Ignoring cells: the controls that do it, what it does to the reading, and how it's shown.
import test_tabs { BrowserTab, TestColor, css, role, wait }
import ./browsing {
  card_says, chosen_cell, count_shown, ends_of, first_session, heard_box, is_pressed, lines_of,
  map_pixel, middle_cells, move_stretch, numbers, open_page, score, score_of, set_cursors, settle,
  unticked, warns, west_end,
}
import ./rules/choices { Choices }
import ./rules/hearing { all_cells }
import ./rules/study { Study }
import ./rules/track { Heading }
import ./screen/lanes { Order, arrange }
import ./views/along_track { bins_with, marked_stretch }
import ./views/raster { strength_of }

with test_tabs

test "I ignores the chosen cell, which keeps its favorite, and then hears it again" {
  set_time_limit(120s)
  tab = open_page()
  expect tab.texts(css(".cell h2")) == ["Cell 7"] and not is_pressed(tab, "Ignore")
  tab.press("i")
  settle()
  expect is_pressed(tab, "Ignore") and score(tab) == ["4 cm", "100%", "189"] and warns(tab)
  expect unticked(tab) == [7]
  expect card_says(tab, "Favorite place: 163 cm, both ways")

  tab.press("i")
  settle()
  expect not is_pressed(tab, "Ignore") and score(tab) == ["3 cm", "100%", "191"] and not warns(tab)
  expect unticked(tab).is_empty()
}

test "presses all count, before, as and after the last one's work starts" {
  set_time_limit(300s)
  tab = open_page()
  tab.click("As recorded")
  for gap in [1ms, 149ms, 151ms] {
    tab.click("Ignore")
    expect is_pressed(tab, "Ignore")
    wait(gap)
    tab.press("j")
    expect not is_pressed(tab, "Ignore")
  }

  // The runs' slider keeps the cells as they are, and two presses undo each other.
  tab.type("Last run", "20")
  for _ in 0..2 { tab.press("i") }
  settle()
  choices = Choices { last_run: 20, hearing: all_cells.ignoring([6, 7, 8]) }
  expect tab.value("Cells to listen to") == "37" and tab.value("Last run") == "20"
  expect score(tab) == score_of(first_session().recording, choices)
}

test "each preset, and using everything, hears all the cells again" {
  set_time_limit(300s)
  tab = open_page()
  for control in ["Use everything", "Everything", "Before the gate opened", "Just the first run"] {
    tab.click("Ignore")
    settle()
    expect tab.is_visible("Listening to 39 cells")
    tab.click(control)
    settle()
    expect tab.is_visible("Listening to 40 cells") and not is_pressed(tab, "Ignore")
    expect tab.has_text(css(".readout"), "Read with maps from")
  }
}

test "a press on a Heard box ignores its cell, and doesn't go to the cell as the row's would" {
  set_time_limit(120s)
  tab = open_page()
  for number in [3, 40, 7, 40] { tab.click(heard_box(number)) }
  expect unticked(tab) == [3, 7] and tab.is_visible("Listening to 38 cells")
  expect chosen_cell(tab) == 6 and not is_pressed(tab, "Spotlight")
  expect is_pressed(tab, "Ignore")

  tab.type("Cells to listen to", "8")
  expect unticked(tab) == numbers(9, 40)
}

// The pixels of every lane's maps at 120 to 125 cm, where the ignored cells fire.
fn map_colors(tab: BrowserTab) -> List<TestColor> {
  Heading.all.flat_map(heading => List.filled_by(40, lane => map_pixel(tab, heading, lane, 24)))
}

test "with a stretch's cells ignored, the reading fails just there, and the maps stay" {
  set_time_limit(300s)
  tab = open_page()
  maps = map_colors(tab)
  tab.click("Ignore its cells")
  settle()
  expect unticked(tab) == middle_cells and tab.is_visible("Listening to 27 cells")
  expect tab.is_disabled("Ignore its cells") and warns(tab) and map_colors(tab) == maps
  expect score(tab) == ["15 cm", "99%", "141"]
  expect lines_of(tab)
    == ["In the stretch: 26 cm average miss, 99% read", "Elsewhere: 4 cm average miss, 100% read"]
  expect tab.texts(css(".along-track figcaption span"))
    == ["Average miss along the track", "0 to 41 cm"]
  expect tab.attribute(css(".along-track .bar[height='100']"), "x") == "24"

  for order in Order.all {
    tab.click(order.label)
    settle()
    expect tab.count(css(".lane-mark")) == 13
    expect middle_cells.all(number => tab.is_visible(role(:img, "Cell {number} is ignored")))
  }
}

test "quick presses add to the stretch's cells, and the cells' slider starts again from the first" {
  set_time_limit(300s)
  tab = open_page()
  tab.click("Ignore its cells")
  for number in [2, 5, 31, 38] { tab.click(heard_box(number)) }
  settle()
  expect tab.value("Cells to listen to") == "23" and score(tab) == ["17 cm", "78%", "140"]
  expect lines_of(tab)
    == ["In the stretch: 42 cm average miss, 54% read", "Elsewhere: 4 cm average miss, 100% read"]

  tab.type("Cells to listen to", "8")
  settle()
  expect unticked(tab) == numbers(9, 40) and score(tab) == ["41 cm", "96%", "4"]
}

test "cells stay ignored as the maps change, and runs that aren't in the maps have bars" {
  set_time_limit(300s)
  tab = open_page()
  tab.click("Ignore its cells")
  tab.type("Last run", "58")
  settle()
  expect unticked(tab) == middle_cells and score(tab) == ["28 cm", "99%", "108"]

  // These maps put three more favorites in the stretch.
  tab.click("Ignore its cells")
  expect unticked(tab) == (middle_cells + [6, 29, 30]).sorted()

  tab.click("Before the gate opened")
  move_stretch(tab, 210, 300)
  settle()
  expect unticked(tab).is_empty() and bins_with(tab, "bar") == numbers(3, 56)
  expect lines_of(tab)
    == ["In the stretch: 171 cm average miss, 100% read", "Elsewhere: 4 cm average miss, 100% read"]
}

test "the whole track leaves the cells with no favorite, and without those nothing is read" {
  set_time_limit(300s)
  tab = open_page()
  placeless = [2, 5, 31, 38]
  move_stretch(tab, 0, 300)
  tab.click("Ignore its cells")
  settle()
  expect unticked(tab) == numbers(1, 40).filter(number => not placeless.has(number))
  expect score(tab) == ["98 cm", "99%", "0"] and lines_of(tab)[1] == "Elsewhere: no running"

  for number in placeless { tab.click(heard_box(number)) }
  settle()
  expect tab.is_visible("Listening to 0 cells") and tab.has_text(css(".trial"), "at least two")
  expect score(tab) == ["none", "0%", "0"] and lines_of(tab)[0] == "In the stretch: nothing read"
  expect bins_with(tab, "unread") == numbers(3, 56) and tab.count(css(".misses .unread")) == 206
}

test "ignoring works by keyboard, on a phone's screen" {
  set_time_limit(300s)
  tab = open_page()
  tab.resize(390, 800)
  tab.press_in(west_end, "right")
  for key in ["tab", "left", "left"] { tab.press(key) }
  expect ends_of(tab) == ["105", "190"] and marked_stretch(tab) == (105, 190)

  for key in ["tab", "enter"] { tab.press(key) }
  settle()
  expect tab.is_disabled("Ignore its cells") and unticked(tab).has(7)

  // The keys go on working once the button has disabled itself.
  tab.press("i")
  expect not unticked(tab).has(7)
  tab.press_in("Ignore", "space")
  expect unticked(tab).has(7)

  count = 40 - unticked(tab).size
  tab.press_in("Cells to listen to", "left")
  settle()
  expect unticked(tab) == numbers(count, 40) and not tab.overflows_horizontally(css("html"))
  for target in ["Ignore", "Ignore its cells", heard_box(1), css(".along-track svg")] {
    box = tab.bounding_box(target)
    expect box.x >= 0.0 and box.x + box.width <= 390.0
  }
}

test "an ignored lane is dimmed, but never below one that's out of the spotlight" {
  set_time_limit(120s)
  cells = first_session().recording.cells
  tab = open_page()
  tab.click("As recorded")
  settle()
  usual = List.filled_by(3, i => strength_of(tab, cells[6 + i], 6 + i))
  tab.click("Spotlight")
  faintest = strength_of(tab, cells[7], 7)

  // Cell 7 is the chosen one.
  for number in [7, 8] { tab.click(heard_box(number)) }
  settle()
  expect strength_of(tab, cells[7], 7) == faintest and faintest > 0
  expect faintest < strength_of(tab, cells[6], 6) < usual[0] * 2 / 3

  tab.click("Spotlight")
  expect faintest < strength_of(tab, cells[7], 7) < usual[1] * 2 / 3
  expect strength_of(tab, cells[8], 8) == usual[2]
}

test "just the ignored lanes have a cross beside them, in every order and in the spotlight" {
  set_time_limit(120s)
  favorites = Study(first_session().recording, Choices {}).favorites
  tab = open_page()
  expect tab.count(css(".cross")) == 0
  for number in [2, 7, 40] { tab.click(heard_box(number)) }
  for order in Order.all {
    tab.click(order.label)
    settle()
    for _ in 0..2 {
      tab.click("Spotlight")
      lanes = tab.bounding_box(css(".lanes"))
      crosses = tab.bounding_boxes(css(".lane-mark .cross"))
      expect crosses.all(box => box.width > 0.0 and box.x + box.width <= lanes.x)
      marked = crosses.map(box => {
        lane = 40.0 * (box.y + box.height / 2.0 - lanes.y) / lanes.height
        Int(arrange(favorites, order)[lane.floor().to_int_clamped()]) + 1
      })

      expect marked == [2, 7, 40]
    }
  }

  expect tab.has_text(css(".legend"), "ignored cell")
}

// The numbers of the cells whose lamps have this class. Only a cell with a favorite has a lamp.
fn lamps(tab: BrowserTab, study: Study, class: Str) -> List<Int> {
  var found = List<Int>(), position = 0
  for cell, favorite in study.favorites {
    if favorite is none { continue }
    position += 1
    if tab.count(css(".lamp.{class}:nth-of-type({position})")) == 1 { found.push(cell + 1) }
  }

  found
}

test "an ignored cell's lamp is hollow, and stays dark as it fires" {
  set_time_limit(120s)
  study = Study(first_session().recording, Choices {})
  tab = open_page()
  set_cursors(tab, "27:15.000", "27:17.000")
  tab.press_in("Zoom in", "g")
  settle()
  expect lamps(tab, study, "lit") == [9, 20, 23, 24, 33] and lamps(tab, study, "hollow").is_empty()

  for number in [1, 20] { tab.click(heard_box(number)) }
  settle()
  expect lamps(tab, study, "lit") == [9, 23, 24, 33] and lamps(tab, study, "hollow") == [1, 20]
}

test "ignoring a stretch's cells changes the reading and its lamps, but never the count" {
  set_time_limit(120s)
  study = Study(first_session().recording, Choices {})
  tab = open_page()
  set_cursors(tab, "27:15.000", "27:17.000")
  tab.press_in("Zoom in", "g")
  settle()
  expect tab.texts(css(".readout dd"))[1] == "113 cm"

  always(
    () => count_shown(tab) == "165",
    () => {
      tab.click("Ignore its cells")
      settle()
    },
  )

  expect tab.texts(css(".readout dd"))[1] == "93 cm" and lamps(tab, study, "lit") == [20, 33]
  expect tab.is_visible("Read with 27 cells' maps from 205 other runs.")
}
