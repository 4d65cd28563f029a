import test_tabs { BrowserTab, css, wait }
import ../browsing { click_at, cursors_of, first_session, open_page, settle }
import ../invent/session { invent_session }
import ../rules/study { Study }

with test_tabs

fn score(tab: BrowserTab) -> List<Text> { tab.texts(css(".score dd")) }

fn score_of(study: Study) -> List<Text> {
  error = study.error else panic("some run is read")
  [words.centimeters(error), "{study.percent_read()}%", "{study.sweeps.size}"]
}

test "the score follows the sliders, and only their last setting counts" {
  set_time_limit(120s)
  recording = first_session().recording
  tab = open_page()
  expect score(tab) == score_of(Study(recording, Choices {}))

  tab.type("Cells to listen to", "20")
  wait(155ms)
  tab.type("Cells to listen to", "6")
  tab.type("First run", "100")
  settle()
  study = Study(recording, Choices { first_run: 100, cell_count: 6 })
  expect score(tab) == score_of(study)
  errors = study.reports.map(report => F64(report.error else 0))
  expect tab.attribute(css(".misses .bar[x='7']"), "height")?.to_float()
    == 100.0 * errors[7] / (errors.max() else 0.0)
  expect tab.is_visible("Read with 6 cells' maps from {study.reports.size - 99} runs.")

  tab.click("Everything")
  settle()
  expect score(tab) == score_of(Study(recording, Choices {}))
}

test "maps from before the gate opened are blank beyond it" {
  set_time_limit(120s)
  tab = open_page()
  sheet = css("canvas[aria-label='Eastward maps']")
  beyond = tab.bounding_box(sheet).width * 0.8
  expect tab.color_at(sheet, beyond, 100.0).a == 255
  tab.click("Before the gate opened")
  settle()
  expect tab.color_at(sheet, beyond, 100.0).a == 0
}

test "with maps from just the first run, that run isn't read" {
  set_time_limit(120s)
  study = Study(first_session().recording, Choices { last_run: 1 })
  tab = open_page()
  tab.click("Just the first run")
  settle()
  expect tab.count(css(".misses .bar")) == study.reports.size - 1
  expect tab.count(css(".misses .bar[x='0']")) == 0

  click_at(tab, css(".misses"), 0.5, 10.0)
  wait(3s)
  expect cursors_of(tab) == study.reports[0].run.span
  expect tab.is_visible("There's no other run to build maps from.")
  expect tab.texts(css(".readout dd"))[1] == "nothing" and tab.count(css(".ghost-rat")) == 0
}

test "another rat starts afresh, even while the last is playing or being worked on" {
  set_time_limit(120s)
  tab = open_page()
  tab.click("Play")
  tab.click("Just the first run")
  tab.click("Another rat")
  settle()
  study = Study(invent_session(2).recording, Choices {})
  expect tab.has_text(css(".masthead"), "Solveig") and tab.is_visible("Play")
  expect score(tab) == score_of(study)
  expect tab.is_visible("Maps from runs 1 to {study.reports.size}")
}
