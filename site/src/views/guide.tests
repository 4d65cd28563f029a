import test_tabs { BrowserTab, css, role, wait }
import ../browsing {
  caption_of, card_says, click_at, cursors_of, go_to_stop, is_pressed, open_page, score, settle,
  shown, slider_values,
}
import ../rules/span { Span, whole_hour }
import ../state/tour { Stop }

with test_tabs

test "each stop shows what its words say" {
  set_time_limit(120s)
  tab = open_page()
  lap = shown(tab)
  expect tab.count(css(".band .run")) == 2 and is_pressed(tab, "By place")

  go_to_stop(tab, "Unsorted")
  expect shown(tab) == lap and is_pressed(tab, "As recorded")

  go_to_stop(tab, "One cell")
  expect is_pressed(tab, "Spotlight") and is_pressed(tab, "By place")
  expect tab.count(css(".band .run")) > 5
  expect tab.has_text(css(".legend"), "a firing of cell")

  go_to_stop(tab, "Reading back")
  expect not is_pressed(tab, "Spotlight") and tab.is_visible("Pause")
  expect tab.has_text(css(".readout"), "other runs")

  go_to_stop(tab, "A sweep")
  expect tab.has_text(css(".readout"), "Sweep") and tab.has_text(css(".speed"), "slower")

  go_to_stop(tab, "The hour")
  expect shown(tab) == whole_hour and tab.is_visible("Play")
}

test "pressing the open stop again returns to it" {
  set_time_limit(120s)
  tab = open_page()
  lap = shown(tab)
  tab.click("Whole hour")
  wait(200ms)
  go_to_stop(tab, "A lap")
  expect shown(tab) == lap
}

test "Enter and Space on the open stop return to it" {
  set_time_limit(120s)
  tab = open_page()
  for key in ["enter", "space"] {
    tab.click("Whole hour")
    settle()
    tab.press_in(role(:tab, "A lap"), key)
    settle()
    expect tab.name_of(css(".time-axis")) == "Showing 16:21.308 to 16:55.532"
  }
}

// What a stop sets up.
data Setup { view: Span, cursors: Span, pressed: List<Text> }

fn setup_of(tab: BrowserTab) -> Setup {
  pressed = tab.texts(css(".bench [aria-pressed=true]"))
  Setup { view: shown(tab), cursors: cursors_of(tab), pressed }
}

type Press = words | edge | enter | space

test "any press of any open stop sets it up as it first was, and a click between stops doesn't" {
  set_time_limit(300s)
  tab = open_page()
  tab.set_reduced_motion(true)
  for stop in Stop.all {
    target = role(:tab, stop.label)
    go_to_stop(tab, stop.label)
    first = setup_of(tab)
    for press in Press.all {
      for control in ["Zoom in", "By direction", "Spotlight"] { tab.click(control) }
      click_at(tab, css(".guide [role=tablist]"), 54.0, 15.0)
      expect is_pressed(tab, "By direction")

      match press {
        :words => tab.click(target)
        :edge => click_at(tab, target, 10.0, 2.0)
        :enter | :space => tab.press_in(target, press.name)
      }

      expect (press, setup_of(tab)) == (press, first)
    }
  }
}

test "one cell is given a place only if it has one" {
  set_time_limit(120s)
  tab = open_page()
  go_to_stop(tab, "One cell")
  tab.click("Cell 2")
  expect card_says(tab, "No favorite place")
  expect caption_of(tab)
    == "Each dot is a firing of one cell, drawn where the rat was. These maps show no favorite place for it. Click another lane to try another cell."

  tab.click("Cell 7")
  expect caption_of(tab)
    == "Each dot is a firing of one cell, drawn where the rat was. Lap after lap they fall at the same place. Click another lane to try another cell."
}

test "the tour agrees with the card of every cell, whichever runs the maps are from" {
  set_time_limit(300s)
  tab = open_page()
  tab.set_reduced_motion(true)
  go_to_stop(tab, "One cell")
  for runs in ["Everything", "Just the first run"] {
    tab.click(runs)
    settle()
    for _ in 0..40 {
      tab.press("j")
      has_place = card_says(tab, "Favorite place:")
      words = caption_of(tab)
      expect words.contains("at the same place") == has_place
      expect words.contains("no favorite place") == not has_place
    }
  }
}

const warning = "You're using fewer runs or cells, so the plots may differ from these words."

test "the hour warns that the maps are from before the gate opened, until they aren't" {
  set_time_limit(120s)
  tab = open_page()
  tab.click("Before the gate opened")
  settle()
  go_to_stop(tab, "The hour")
  expect caption_of(tab).starts_with("{warning} Every firing of the hour.")
  expect tab.is_visible("Maps from runs 1 to 58")

  tab.click("Use everything")
  settle()
  expect tab.is_visible("Maps from runs 1 to 206") and score(tab) == ["3 cm", "100%", "191"]
  expect caption_of(tab).starts_with("Every firing") and not tab.is_visible("Use everything")
}

// A slider, and its settings for one less than all and for all.
const sliders = [
  ("First run", "2", "1"), ("Last run", "205", "206"), ("Cells to listen to", "39", "40"),
]

test "every stop begins with the warning just while any run or cell is left out" {
  set_time_limit(300s)
  tab = open_page()
  tab.set_reduced_motion(true)
  for (slider, fewer, all) in sliders {
    for setting in [fewer, all] {
      tab.type(slider, setting)
      settle()
      for stop in Stop.all {
        tab.click(role(:tab, stop.label))
        expect caption_of(tab).starts_with(warning) == (setting == fewer)
        expect tab.is_visible("Use everything") == (setting == fewer)
      }

      expect tab.value(slider) == setting
    }
  }
}

test "the warning follows the slider, and comes before the news that there's no sweep" {
  set_time_limit(120s)
  tab = open_page()
  go_to_stop(tab, "Reading back")
  expect caption_of(tab).starts_with("The white line is the rat.")
  for (cells, start) in [("39", "{warning} The white line"), ("40", "The white line")] {
    tab.type("Cells to listen to", cells)
    settle()
    expect caption_of(tab).starts_with(start)
  }

  tab.type("Cells to listen to", "1")
  settle()
  go_to_stop(tab, "A sweep")
  expect caption_of(tab).starts_with("{warning} No sweep can be made out with so little.")
}

test "using everything moves every slider back, and then plays the sweep of a fresh page" {
  set_time_limit(120s)
  tab = open_page()
  go_to_stop(tab, "A sweep")
  fresh = setup_of(tab)

  go_to_stop(tab, "A lap")
  for (slider, setting) in [("First run", "3"), ("Last run", "9"), ("Cells to listen to", "1")] {
    tab.type(slider, setting)
  }

  settle()
  go_to_stop(tab, "A sweep")
  expect setup_of(tab) != fresh and tab.is_visible("Play")
  tab.click("Use everything")
  expect slider_values(tab) == ["1", "206", "40"]
  settle()
  expect setup_of(tab) == fresh and tab.is_visible("Pause")
  expect caption_of(tab).starts_with("The rat sits still")
}

test "a choice that's made before everything is ready wins, and the stop is left alone" {
  set_time_limit(120s)
  tab = open_page()
  tab.click("Before the gate opened")
  tab.click("Whole hour")
  settle()
  for (control, last_run) in [("Before the gate opened", "58"), ("Just the first run", "1")] {
    tab.click("Use everything")
    wait(100ms)
    tab.click(control)
    settle()
    expect slider_values(tab) == ["1", last_run, "40"] and caption_of(tab).starts_with(warning)
    expect shown(tab) == whole_hour
  }
}
