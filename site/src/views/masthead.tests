import test_tabs { BrowserTab, css, role, wait }
import ../browsing { open_page, score, settle }

with test_tabs

fn is_on(tab: BrowserTab, rat: Str, run_count: Int) -> Bool {
  tab.has_text(css(".masthead"), "of {rat},") and tab.is_visible("Maps from runs 1 to {run_count}")
}

test "the buttons go one rat back and one on, but never before the first" {
  set_time_limit(120s)
  tab = open_page()
  expect tab.is_disabled("Previous rat")
  for _ in 0..2 { tab.click("Another rat") }
  settle()
  expect is_on(tab, "Peer", 191)

  tab.click("Previous rat")
  settle()
  expect is_on(tab, "Solveig", 184)

  tab.click("Another rat")
  settle()
  expect is_on(tab, "Peer", 191)

  for _ in 0..2 { tab.click("Previous rat") }
  expect is_on(tab, "Peer", 191) and tab.is_disabled("Previous rat")
  settle()
  expect is_on(tab, "Askeladd", 206)
}

test "going on and straight back starts the same rat afresh, and the choices wait for it" {
  set_time_limit(120s)
  tab = open_page()
  tab.type("Cells to listen to", "8")
  settle()
  tab.click(role(:tab, "The hour"))
  tab.click("Another rat")
  tab.click("Previous rat")
  expect tab.is_disabled("Cells to listen to") and tab.is_disabled("Use everything")
  settle()
  expect is_on(tab, "Askeladd", 206) and tab.is_visible("Listening to 40 cells")
  expect tab.attribute(role(:tab, "A lap"), "aria-selected") == "true"
  expect score(tab) == ["3 cm", "100%", "191"]
}

// The page's words, with what's in its fields, what's pressed and what's in view.
fn state_of(tab: BrowserTab) -> (Text, List<Text>, List<Text>, Text) {
  fields = ["From", "To", "First run", "Last run", "Cells to listen to", "Place on the track"]
  (
    tab.screen(),
    fields.map(field => tab.value(field)),
    tab.texts(css("[aria-pressed=true]")),
    tab.name_of(css(".time-axis")),
  )
}

test "a rat is as it first was, however it's reached and whatever was left behind" {
  set_time_limit(300s)
  tab = open_page()
  fresh = state_of(tab)

  // The next rat arrives in the last of these, and not in the others.
  for (cells, gap) in [("40", 0ms), ("8", 0ms), ("8", 1500ms)] {
    for control in ["Eastward", "Zoom in", "Spotlight", "By direction", "Play"] {
      tab.click(control)
    }

    tab.type("Place on the track", "5")
    tab.type("To", "61:00")
    tab.type("Cells to listen to", cells)
    tab.click("Another rat")
    if gap > 0ms { wait(gap) }
    tab.click("Previous rat")
    settle()
    expect state_of(tab) == fresh
  }
}

test "every button at the top is on a phone's screen" {
  set_time_limit(120s)
  tab = open_page()
  tab.click("Just the first run")
  tab.resize(390, 800)
  settle()
  boxes = tab.bounding_boxes(css(".masthead button, .guide button"))
  expect boxes.size == 11 and boxes.all(box => box.x >= 0.0 and box.x + box.width <= 390.0)
  expect not tab.overflows_horizontally(css("html"))
}
