import test_tabs { BrowserTab, css, role, wait }
import ../browsing {
  card_says, click_at, count_shown, cursors_of, first_session, now_of, open_page, score, score_of,
  screen_of, seek, settle, time_in,
}
import ../rules/misses
import ../rules/study { Study }
import ../rules/track

with test_tabs

const too_few_cells = "The decoder compares cells with one another, so it needs at least two."

test "the score follows the sliders, and only their last setting counts" {
  set_time_limit(120s)
  recording = first_session().recording
  tab = open_page()
  expect score(tab) == score_of(recording, Choices {})

  tab.type("Cells to listen to", "20")
  wait(155ms)
  tab.type("Cells to listen to", "6")
  tab.type("First run", "100")
  settle()
  choices = Choices { first_run: 100, hearing: Hearing.first(6) }
  expect score(tab) == score_of(recording, choices)
  reports = misses.Score(Study(recording, choices), recording).reports
  heights = reports.map(report => F64(report.summary.miss else 0))
  expect tab.attribute(css(".misses .bar[x='7']"), "height")?.to_float()
    == 100.0 * heights[7] / (heights.max() else 0.0)
  expect tab.is_visible("Read with 6 cells' maps from {reports.size - 99} runs.")

  tab.click("Everything")
  settle()
  expect score(tab) == score_of(recording, Choices {})
}

test "maps from before the gate opened are blank beyond it" {
  set_time_limit(120s)
  tab = open_page()
  sheet = css("canvas[aria-label='Eastward maps']")
  beyond = tab.bounding_box(sheet).width * 0.8
  expect tab.color_at(sheet, beyond, 100.0).a == 255
  tab.click("Before the gate opened")
  settle()
  expect tab.color_at(sheet, beyond, 100.0).a == 0
}

test "with maps from just the first run, that run isn't read" {
  set_time_limit(120s)
  study = Study(first_session().recording, Choices { last_run: 1 })
  tab = open_page()
  expect tab.count(css(".misses .unread")) == 0
  tab.click("Just the first run")
  settle()
  expect tab.count(css(".misses .bar")) == study.runs.size - 1
  expect tab.count(css(".misses .bar[x='0']")) == 0

  // It isn't hatched, but has the mark that the key names.
  expect tab.count(css(".misses .known")) == study.runs.size
  expect tab.attribute(css(".misses .unread"), "d") == "M0.5 0 v100"
  expect tab.has_text(css("figure:has(.misses)"), "nothing read")

  click_at(tab, css(".misses"), 0.5, 10.0)
  wait(3s)
  expect cursors_of(tab) == study.runs[0].span
  expect tab.is_visible("There's no other run to build maps from.")
  expect tab.texts(css(".readout dd"))[1] == "nothing" and tab.count(css(".ghost-rat")) == 0
}

test "with maps of just one direction, no cell is called one-way and no sweep reverse" {
  set_time_limit(120s)
  tab = open_page()
  expect card_says(tab, "Favorite place: 163 cm, both ways")
  tab.click("Just the first run")
  settle()
  expect card_says(tab, "Favorite place: 163 cm, direction unknown")
  tab.click("Next sweep")
  expect tab.has_text(css(".readout span"), ", forward or reverse")
}

fn meet_peer() -> BrowserTab {
  tab = open_page()
  for _ in 0..2 { tab.click("Another rat") }
  settle()
  expect tab.has_text(css(".masthead"), "Peer")
  tab
}

// How many of the plot's bins are colored at the playhead. The rat's line is white.
fn colored_bins(tab: BrowserTab) -> Int {
  (plot, x) = (css(".position"), screen_of(tab).x(F64(now_of(tab))))
  height = tab.bounding_box(plot).height
  List
    .filled_by(track.bin_count, bin => tab.color_at(plot, x, height * (F64(bin) + 0.5) / 60.0))
    .count(pixel => pixel.a > 0 and min(pixel.r, min(pixel.g, pixel.b)) < 200)
}

test "one cell says nothing, even as it fires at its favorite place" {
  set_time_limit(120s)
  tab = meet_peer()
  seek(tab, time_in("29:22.913"))
  expect tab.texts(css(".readout time")) == ["29:22.913"]
  expect tab.count(css(".ghost-rat")) == 1 and colored_bins(tab) > 0

  tab.type("Cells to listen to", "1")
  settle()
  expect tab.texts(css(".readout dd")) == ["181 cm", "nothing"]
  expect tab.count(css(".ghost-rat, .glow, .lamp.lit")) == 0 and colored_bins(tab) == 0
  expect score(tab) == ["none", "0%", "0"] and tab.count(css(".misses .bar")) == 0
  expect tab.is_visible(too_few_cells)
  tab.click(role(:tab, "Runs"))
  rows = tab.texts(css(".notebook tbody tr:has(.row-link)"))
  expect not rows.is_empty() and rows.all(row => row.ends_with("not read"))
}

test "two cells say nothing where many bins tie" {
  set_time_limit(120s)
  tab = meet_peer()
  tab.click("Just the first run")
  tab.type("Cells to listen to", "2")
  settle()
  seek(tab, time_in("3:25.660"))
  expect tab.texts(css(".readout time")) == ["3:25.660"]
  expect tab.texts(css(".readout dd"))[1] == "nothing" and tab.count(css(".ghost-rat")) == 0
  expect score(tab)[..2] == ["27 cm", "7%"]
}

test "the page says that it needs two cells, but only while it has one or none" {
  set_time_limit(120s)
  tab = open_page()
  expect not tab.is_visible(too_few_cells)
  for (cells, words) in [("1", "Listening to 1 cell"), ("0", "Listening to 0 cells")] {
    tab.type("Cells to listen to", cells)
    settle()
    expect tab.has_text(css(".trial"), too_few_cells) and score(tab) == ["none", "0%", "0"]
    expect tab.is_visible(words)
  }

  tab.type("Cells to listen to", "2")
  settle()
  expect not tab.is_visible(too_few_cells) and score(tab)[..2] == ["74 cm", "73%"]
}

test "a click on a run's bar goes to that run" {
  set_time_limit(120s)
  tab = open_page()
  width = tab.bounding_box(css(".misses")).width
  for (run, cursors, count, words) in [
    (100, ("27:12.620", "27:18.680"), "460", "Run 100, eastward"),
    (206, ("59:16.740", "59:22.940"), "490", "Run 206, westward"),
  ] {
    click_at(tab, css(".misses"), width * (F64(run) - 0.5) / 206.0, 26.0)
    settle()
    expect (tab.value("From"), tab.value("To")) == cursors
    expect count_shown(tab) == count and tab.texts(css(".readout span")) == [words]
  }
}
