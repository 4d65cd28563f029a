import test_tabs { BrowserTab, css }
import ../browsing { first_session, heard_box, open_page, set_cursors, settle }
import ../rules/study { Choices, Study }

with test_tabs

// The numbers of the cells whose lamps have this class. Only a cell with a favorite has a lamp.
fn lamps(tab: BrowserTab, study: Study, class: Str) -> List<Int> {
  var found = List<Int>(), position = 0
  for cell, favorite in study.favorites {
    if favorite is none { continue }
    position += 1
    if tab.count(css(".lamp.{class}:nth-of-type({position})")) == 1 { found.push(cell + 1) }
  }

  found
}

test "an ignored cell's lamp is hollow, and stays dark as it fires" {
  set_time_limit(120s)
  study = Study(first_session().recording, Choices {})
  tab = open_page()
  set_cursors(tab, "27:15.000", "27:17.000")
  tab.press_in("Zoom in", "g")
  settle()
  expect lamps(tab, study, "lit") == [9, 20, 23, 24, 33] and lamps(tab, study, "hollow").is_empty()

  for number in [1, 20] { tab.click(heard_box(number)) }
  settle()
  expect lamps(tab, study, "lit") == [9, 23, 24, 33] and lamps(tab, study, "hollow") == [1, 20]
}

test "ignoring a stretch's cells changes the reading and its lamps, but never the count" {
  set_time_limit(120s)
  study = Study(first_session().recording, Choices {})
  tab = open_page()
  set_cursors(tab, "27:15.000", "27:17.000")
  tab.press_in("Zoom in", "g")
  settle()
  expect tab.texts(css(".readout dd"))[1] == "113 cm"

  always(
    () => tab.texts(css(".count strong")) == ["165"],
    () => {
      tab.click("Ignore its cells")
      settle()
    },
  )

  expect tab.texts(css(".readout dd"))[1] == "93 cm" and lamps(tab, study, "lit") == [20, 33]
  expect tab.is_visible("Read with 27 cells' maps from 205 other runs.")
}
