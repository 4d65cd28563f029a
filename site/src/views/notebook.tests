import test_tabs { BrowserTab, css, role }
import ../browsing {
  chosen_cell, cursors_of, first_session, heard_box, is_pressed, open_page, settle, unticked,
}
import ../rules/choices { Choices }
import ../rules/misses { Score }
import ../rules/study { Study }

with test_tabs

fn first_row(tab: BrowserTab) -> Text { tab.texts(css(".notebook tbody tr:has(.row-link)"))[0] }

test "a cell's row has its own figures, and a press puts it in the spotlight" {
  set_time_limit(120s)
  recording = first_session().recording
  study = Study(recording, Choices {})
  tab = open_page()
  (times, between) = (recording.cells[0].times, cursors_of(tab))
  favorite = study.favorites[0] else panic("cell 1 is a place cell")
  expect first_row(tab)
    == [
      "Cell 1 {favorite.direction.label} {favorite.bin() * 5 + 3} cm",
      "{study.maps.top_rate(0).to_fixed(1)}/s",
      "{times.size.with_commas()} {times.count(time => between.has(time))}",
    ].join(" ")

  tab.click("Cell 3")
  expect chosen_cell(tab) == 2 and is_pressed(tab, "Spotlight")
}

test "the rows of runs and sweeps have their figures, and a press goes there" {
  set_time_limit(120s)
  recording = first_session().recording
  study = Study(recording, Choices {})
  tab = open_page()
  tab.click(role(:tab, "Runs"))
  span = study.runs[0].span
  firings = recording.cells.sum(cell => cell.times.count(time => span.has(time)))
  expect first_row(tab)
    == [
      "Run 1 Eastward {clock(span.from)} {duration(span.to - span.from)}",
      centimeters(recording.route.at(span.to) - recording.route.at(span.from)),
      "{firings} {centimeters(Score(study, recording).reports[0].summary.miss else 0)}",
    ].join(" ")
  tab.click("Run 2")
  expect tab.bounding_box(css(".plots")).y > 0.0
  expect cursors_of(tab) == study.runs[1].span

  tab.click(role(:tab, "Sweeps"))
  sweep = study.sweeps[0]
  expect first_row(tab)
    == [
      "Sweep 1 {sweep.kind.label} {clock(sweep.span.from)} {sweep.span.length()} ms",
      "{centimeters(sweep.from)} {centimeters(sweep.to)} {sweep.speed.to_fixed(1)} m/s",
    ].join(" ")
  tab.click("Sweep 2")
  expect cursors_of(tab) == study.sweeps[1].span
}

test "with one cell there are no sweeps, and the page says so" {
  set_time_limit(120s)
  tab = open_page()
  tab.click(role(:tab, "Sweeps"))
  tab.type("Cells to listen to", "1")
  settle()
  expect tab.has_text(css(".notebook"), "No sweep can be made out")
  expect tab.is_disabled("Next sweep")
  tab.click(role(:tab, "A sweep"))
  expect tab.has_text(css(".caption"), "No sweep can be made out")
}

test "the cells sort by whether they're heard, and a box keeps the focus as its row moves" {
  set_time_limit(120s)
  tab = open_page()
  tab.click(heard_box(31))
  tab.press_in("Heard", "enter")
  expect tab.texts(css(".row-link"))[..3] == ["Cell 31", "Cell 1", "Cell 2"]

  tab.press_in(heard_box(12), "space")
  expect tab.texts(css(".row-link"))[..3] == ["Cell 12", "Cell 31", "Cell 1"]
  tab.press("space")
  settle()
  expect unticked(tab) == [31] and tab.is_focused(heard_box(12))

  tab.click("Heard")
  expect tab.texts(css(".row-link")).last() == "Cell 31"
}

test "the runs sort by their average miss" {
  set_time_limit(120s)
  tab = open_page()
  tab.click(role(:tab, "Runs"))
  for _ in 0..2 { tab.click("Average miss") }
  rows = tab.texts(css(".notebook tbody tr:has(.row-link)"))
  for i, (run, miss) in [(73, 13), (180, 12), (178, 6)] {
    expect rows[i].starts_with("Run {run} ") and rows[i].ends_with(" {miss} cm")
  }
}
