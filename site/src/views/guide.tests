import test_tabs { BrowserTab, css, role, wait }
import ../browsing { open_page, settle, shown }
import ../rules/span { whole_hour }

with test_tabs

fn is_pressed(tab: BrowserTab, label: Str) -> Bool {
  tab.attribute(label, "aria-pressed") == "true"
}

fn go_to(tab: BrowserTab, label: Str) {
  tab.click(role(:tab, label))
  settle()
}

test "each stop shows what its words say" {
  set_time_limit(120s)
  tab = open_page()
  lap = shown(tab)
  expect tab.count(css(".band .run")) == 2 and is_pressed(tab, "By place")

  go_to(tab, "Unsorted")
  expect shown(tab) == lap and is_pressed(tab, "As recorded")

  go_to(tab, "One cell")
  expect is_pressed(tab, "Spotlight") and is_pressed(tab, "By place")
  expect tab.count(css(".band .run")) > 5
  expect tab.has_text(css(".legend"), "a firing of cell")

  go_to(tab, "Reading back")
  expect not is_pressed(tab, "Spotlight") and tab.is_visible("Pause")
  expect tab.has_text(css(".readout"), "other runs")

  go_to(tab, "A sweep")
  expect tab.has_text(css(".readout"), "Sweep") and tab.has_text(css(".speed"), "slower")

  go_to(tab, "The hour")
  expect shown(tab) == whole_hour and tab.is_visible("Play")
}

test "pressing the open stop again returns to it" {
  set_time_limit(120s)
  tab = open_page()
  lap = shown(tab)
  tab.click("Whole hour")
  wait(200ms)
  go_to(tab, "A lap")
  expect shown(tab) == lap
}

test "Enter and Space on the open stop return to it" {
  set_time_limit(120s)
  tab = open_page()
  for key in ["enter", "space"] {
    tab.click("Whole hour")
    settle()
    tab.press_in(role(:tab, "A lap"), key)
    settle()
    expect tab.name_of(css(".time-axis")) == "Showing 16:21.308 to 16:55.532"
  }
}
