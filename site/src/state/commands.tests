import test_tabs { css, open_tab, role }
import ../browsing { chosen_cell, cursors_of, open_page, settle, shown }
import ../rules/span { whole_hour }

with test_tabs

test "the keys do what the help says" {
  set_time_limit(120s)
  tab = open_page()
  (start, cell) = (shown(tab), chosen_cell(tab))
  tab.press("j")
  expect chosen_cell(tab) != cell
  tab.press("k")
  expect chosen_cell(tab) == cell

  tab.press("+")
  tab.press("-")
  tab.press(".")
  settle()
  expect (shown(tab).from - start.middle()).abs() <= 2

  for key in ["s", "s", "shift+s"] { tab.press(key) }
  expect cursors_of(tab).length() < 1000 and tab.is_visible("Pause")
  tab.press("r")
  tab.press("p")
  expect cursors_of(tab).length() > 1000 and tab.is_visible("Play")

  tab.press("0")
  tab.press("c")
  expect cursors_of(tab) == whole_hour

  tab.press("?")
  expect tab.has_text(role(:dialog), "Previous sweep")
  tab.press("escape")
  expect tab.count(css("dialog")) == 0
}

test "keys do nothing before the rat is ready, or in a field" {
  set_time_limit(120s)
  tab = open_tab("/")
  tab.press("p")
  settle()
  start = shown(tab)
  tab.type("From", "0.0")
  settle()
  expect shown(tab) == start and tab.is_visible("Play")
}
