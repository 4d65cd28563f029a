// Ignoring cells, by each of the controls that can.
import test_tabs { css, wait }
import ../browsing {
  card_says, first_session, is_pressed, open_page, score, score_of, settle, unticked, warns,
}
import ../rules/hearing { all_cells }

with test_tabs

test "I ignores the chosen cell, which keeps its favorite, and then hears it again" {
  set_time_limit(120s)
  tab = open_page()
  expect tab.texts(css(".cell h2")) == ["Cell 7"] and not is_pressed(tab, "Ignore")
  tab.press("i")
  settle()
  expect is_pressed(tab, "Ignore") and score(tab) == ["4 cm", "100%", "189"] and warns(tab)
  expect unticked(tab) == [7]
  expect card_says(tab, "Favorite place: 163 cm, both ways")

  tab.press("i")
  settle()
  expect not is_pressed(tab, "Ignore") and score(tab) == ["3 cm", "100%", "191"] and not warns(tab)
  expect unticked(tab).is_empty()
}

test "presses all count, before, as and after the last one's work starts" {
  set_time_limit(300s)
  tab = open_page()
  tab.click("As recorded")
  for gap in [1ms, 149ms, 151ms] {
    tab.click("Ignore")
    expect is_pressed(tab, "Ignore")
    wait(gap)
    tab.press("j")
    expect not is_pressed(tab, "Ignore")
  }

  // The runs' slider keeps the cells as they are, and two presses undo each other.
  tab.type("Last run", "20")
  for _ in 0..2 { tab.press("i") }
  settle()
  choices = Choices { last_run: 20, hearing: all_cells.ignoring([6, 7, 8]) }
  expect tab.value("Cells to listen to") == "37" and tab.value("Last run") == "20"
  expect score(tab) == score_of(first_session().recording, choices)
}

test "each preset, and using everything, hears all the cells again" {
  set_time_limit(300s)
  tab = open_page()
  for control in ["Use everything", "Everything", "Before the gate opened", "Just the first run"] {
    tab.click("Ignore")
    settle()
    expect tab.is_visible("Listening to 39 cells")
    tab.click(control)
    settle()
    expect tab.is_visible("Listening to 40 cells") and not is_pressed(tab, "Ignore")
    expect tab.has_text(css(".readout"), "Read with maps from")
  }
}
