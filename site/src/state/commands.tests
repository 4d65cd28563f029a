import test_tabs { css, open_tab, role }
import ../browsing {
  chosen_cell, count_shown, cursors_of, now_of, open_page, set_cursors, settle, shown, time_in,
}
import ../rules/span { Span, whole_hour }

with test_tabs

test "the keys do what the help says" {
  set_time_limit(120s)
  tab = open_page()
  (start, cell) = (shown(tab), chosen_cell(tab))
  tab.press("j")
  expect chosen_cell(tab) != cell
  tab.press("k")
  expect chosen_cell(tab) == cell

  tab.press("+")
  tab.press("-")
  tab.press(".")
  settle()
  expect (shown(tab).from - start.middle()).abs() <= 2

  for key in ["s", "s", "shift+s"] { tab.press(key) }
  expect cursors_of(tab).length() < 1000 and tab.is_visible("Pause")
  tab.press("r")
  tab.press("p")
  expect cursors_of(tab).length() > 1000 and tab.is_visible("Play")

  tab.press("0")
  tab.press("c")
  expect cursors_of(tab) == whole_hour

  tab.press("?")
  expect tab.has_text(role(:dialog), "How it works")
  tab.press("escape")
  expect tab.count(css("dialog")) == 0
}

test "keys do nothing before the rat is ready, or in a field" {
  set_time_limit(120s)
  tab = open_tab("/")
  tab.press("p")
  settle()
  start = shown(tab)
  tab.type("From", "0.0")
  settle()
  expect shown(tab) == start and tab.is_visible("Play")
}

test "G pauses at the first cursor, in the middle of a view that's as long as before" {
  set_time_limit(120s)
  tab = open_page()
  length = shown(tab).length()
  set_cursors(tab, "27:15.000", "27:17.000")
  tab.click("Play")
  tab.press("g")
  settle()
  expect tab.is_visible("Play") and now_of(tab) == time_in("27:15.000")
  expect (shown(tab).middle(), shown(tab).length()) == (now_of(tab), length)
  expect tab.texts(css(".readout span")) == ["Run 100, eastward"]
  expect tab.texts(css(".readout dd")) == ["122 cm", "113 cm"]
  expect count_shown(tab) == "165"
}

test "G moves the view only if it must, as far as the hour allows, and never a cursor" {
  set_time_limit(120s)
  tab = open_page()

  // The lap's view is 34,224 ms long, and only the first of these times is in it.
  for (time, now, view_from) in [
    ("16:22.009", "16:22.009", "16:21.308"),
    ("60:00", "59:59.999", "59:25.776"),
    ("0:01.003", "0:01.003", "0:00.000"),
  ] {
    set_cursors(tab, time, "60:00")
    cursors = cursors_of(tab)
    tab.press_in("Zoom in", "g")
    settle()
    expect now_of(tab) == time_in(now) and cursors_of(tab) == cursors
    expect shown(tab) == Span { from: time_in(view_from), to: time_in(view_from) + 34_224 }
  }
}

test "G goes by where a moving view will stop" {
  set_time_limit(120s)
  tab = open_page()
  length = shown(tab).length()
  for key in [".", ".", "g"] { tab.press(key) }
  settle()
  expect (shown(tab).middle(), shown(tab).length()) == (cursors_of(tab).from, length)
}
