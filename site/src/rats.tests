// Going from one rat to another, which starts the whole page afresh.
import test_tabs { BrowserTab, becomes_true, css, role, wait }
import ./browsing {
  caption_of, count_shown, east_end, ends_of, go_to_stop, heard_box, is_pressed, move_stretch,
  open_page, says_smoothed, score, score_of, settle, slider_values, unticked, warns, west_end,
}
import ./invent/session { invent_session }
import ./rules/choices { Choices }
import ./rules/hearing { Hearing }
import ./rules/runs { find_runs }

with test_tabs

fn is_on(tab: BrowserTab, rat: Str, run_count: Int) -> Bool {
  tab.has_text(css(".masthead"), "of {rat},") and tab.is_visible("Maps from runs 1 to {run_count}")
}

test "the buttons go one rat back and one on, but never before the first" {
  set_time_limit(120s)
  tab = open_page()
  expect tab.is_disabled("Previous rat")
  for _ in 0..2 { tab.click("Another rat") }
  settle()
  expect is_on(tab, "Peer", 191)

  tab.click("Previous rat")
  settle()
  expect is_on(tab, "Solveig", 184)

  tab.click("Another rat")
  settle()
  expect is_on(tab, "Peer", 191)

  for _ in 0..2 { tab.click("Previous rat") }
  expect is_on(tab, "Peer", 191) and tab.is_disabled("Previous rat")
  settle()
  expect is_on(tab, "Askeladd", 206)
}

test "going on and straight back starts the same rat afresh, and the choices wait for it" {
  set_time_limit(120s)
  tab = open_page()
  tab.type("Cells to listen to", "8")
  settle()
  tab.click(role(:tab, "The hour"))
  tab.click("Another rat")
  tab.click("Previous rat")
  expect tab.is_disabled("Cells to listen to") and tab.is_disabled("Use everything")
  settle()
  expect is_on(tab, "Askeladd", 206) and tab.is_visible("Listening to 40 cells")
  expect tab.attribute(role(:tab, "A lap"), "aria-selected") == "true"
  expect score(tab) == ["3 cm", "100%", "191"]
}

// The page's words, with what's in its fields, what's pressed and what's in view.
fn state_of(tab: BrowserTab) -> (Text, List<Text>, List<Text>, Text) {
  fields = ["From", "To", "First run", "Last run", "Cells to listen to", "Place on the track"]
  (
    tab.screen(),
    fields.map(field => tab.value(field)),
    tab.texts(css("[aria-pressed=true]")),
    tab.name_of(css(".time-axis")),
  )
}

test "a rat is as it first was, however it's reached and whatever was left behind" {
  set_time_limit(300s)
  tab = open_page()
  fresh = state_of(tab)

  // The next rat arrives in the last of these, and not in the others.
  for (cells, gap) in [("40", 0ms), ("8", 0ms), ("8", 1500ms)] {
    for control in ["Eastward", "Zoom in", "Spotlight", "By direction", "Play"] {
      tab.click(control)
    }

    tab.type("Place on the track", "5")
    tab.type("To", "61:00")
    tab.type("Cells to listen to", cells)
    tab.click("Another rat")
    if gap > 0ms { wait(gap) }
    tab.click("Previous rat")
    settle()
    expect state_of(tab) == fresh
  }
}

test "another rat starts afresh, even while the last is playing or being worked on" {
  set_time_limit(120s)
  tab = open_page()
  tab.click("Play")
  tab.click("Just the first run")
  tab.click("Another rat")
  settle()
  recording = invent_session(2).recording
  expect tab.has_text(css(".masthead"), "Solveig") and tab.is_visible("Play")
  expect score(tab) == score_of(recording, Choices {})
  expect tab.is_visible("Maps from runs 1 to {find_runs(recording.route).size}")
}

const choosers = [
  "First run", "Last run", "Cells to listen to",
  "Before the gate opened", "Just the first run", "Everything",
]

test "the choices wait while another rat is on its way, and it starts with all its runs" {
  set_time_limit(120s)
  tab = open_page()
  tab.click("Another rat")
  settle()
  expect tab.is_visible("Maps from runs 1 to 184")

  tab.click("Another rat")
  expect tab.has_text(css(".masthead"), "Solveig")
  expect choosers.all(control => tab.is_disabled(control))
  settle()
  expect choosers.all(control => tab.is_enabled(control))
  expect tab.has_text(css(".masthead"), "Peer") and tab.value("Last run") == "191"
}

test "the controls wait for a new rat, which starts with all its cells and the first stretch" {
  set_time_limit(300s)
  tab = open_page()
  move_stretch(tab, 200, 300)
  tab.click("Ignore its cells")
  settle()
  expect tab.is_visible("Listening to 28 cells")

  // The button would otherwise be disabled anyway.
  tab.type(west_end, "100")
  expect tab.is_enabled("Ignore its cells") and unticked(tab).size == 12
  tab.click("Another rat")
  tab.press("i")
  controls: List<Text> = ["Ignore", "Ignore its cells", west_end, east_end, heard_box(1)]
  expect controls.all(control => tab.is_disabled(control))
  expect not is_pressed(tab, "Ignore")
  settle()
  expect tab.has_text(css(".masthead"), "Solveig") and ends_of(tab) == ["100", "200"]
  expect unticked(tab).is_empty() and tab.count(css(".lane-mark")) == 0 and not warns(tab)
  expect controls.all(control => tab.is_enabled(control))
}

test "Smooth waits for a new rat, which starts unsmoothed" {
  set_time_limit(300s)
  tab = open_page()
  tab.click("Smooth")
  if each(false, true) { settle() }
  tab.click("Another rat")
  expect tab.is_disabled("Smooth")
  always(
    () => tab.is_enabled("Smooth") == tab.has_text(css(".masthead"), "Solveig"),
    () => settle(),
  )

  expect tab.is_enabled("Smooth") and not is_pressed(tab, "Smooth") and not says_smoothed(tab)
}

test "using everything waits for a new rat, and doesn't hold one up" {
  set_time_limit(120s)
  tab = open_page()
  tab.click("Just the first run")
  settle()
  go_to_stop(tab, "Reading back")
  tab.click("Use everything")
  tab.click("Another rat")
  expect tab.is_disabled("Use everything")
  settle()
  expect tab.has_text(css(".masthead"), "Solveig") and slider_values(tab) == ["1", "184", "40"]
  expect caption_of(tab).starts_with("Each lane is") and tab.is_visible("Play")
}

test "after requests that overlap, the last rat is shown with its own study and firings" {
  set_time_limit(300s)
  tab = open_page()
  for gap in [0ms, 149ms, 151ms] {
    tab.type("Cells to listen to", "9")
    wait(gap)
    tab.click("Another rat")
    expect becomes_true(2s, () => tab.is_enabled("Cells to listen to"))
    wait(gap)
    tab.type("Cells to listen to", "6")
  }

  settle()
  recording = invent_session(4).recording
  expect tab.has_text(css(".masthead"), "Tussi") and tab.value("Cells to listen to") == "6"
  expect tab.value("Last run") == "197"
  expect score(tab) == score_of(recording, Choices { hearing: Hearing.first(6) })

  tab.click("Whole hour")
  tab.click("Put the cursors round the view")
  total = recording.cells.sum(cell => Int(cell.times.size))
  expect count_shown(tab) == total.with_commas()
}
